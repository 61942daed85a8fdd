// whichbox --listen HOST:PORT --shop FILE [--data FOLDER]
//
// Answers each order from the packing bench with the cartons to use and where each game goes, and
// keeps count of the cartons on the shelf.

import cli
import io
import net
import semaphore
import serving
import tasks
import server/saved_state
import ./intake { Intake, Job, Jobs }
import ./offer
import ./protocol { Refusal, refusal_reply }
import ./shop { Shop }
import ./storeroom { Turns, database }
import ./watermark { NoteTurns, Watermark }

// No UDP datagram is larger, so none is dropped for its size.
const max_datagram_size = 65_535

data Options is cli.Cli {
  listen: net.Address,  // where the packing benches send their orders
  shop: cli.File,       // the JSON file of games, cartons and delivery methods
  data: cli.File?,      // the folder where the shelf's counts are kept
}

data Datagram { sender: net.Peer, bytes: List<u8> }

// If a reply is lost, the bench asks again. But some systems won't send a datagram as large as the
// longest plans, and asking again would never help with that.
fn send_reply(socket: net.Socket, bench: net.Peer, reference: Str, reply: Str) {
  if Udp.reply(socket, bench, reply) is :refused {
    Log.line("the system wouldn't send the reply of {reply.size} bytes to order {reference}")
    _ = Udp.reply(socket, bench, refusal_reply(reference, :server_error))
  }
}

fn respond_without_shelf(job: Job, stock: Shop) -> Text? {
  if job.request.verb is not :pack { fail Refusal.no_shelf }
  order = job.request.order(stock)
  _ticket = try intake.ticket_for(job)
  offer.usual(job.request.reference, stock.cartons, order).reply
}

// A repeat waits for the watermark too, since its reply may be the only one that the bench hears.
fn acknowledge(take reply: Text?) -> Text? {
  watermark.catch_up()
  reply
}

fn respond_with_shelf(job: Job, stock: Shop) -> Text? {
  match job.request.verb {
    :pack => storeroom.pack(stock, job)
    :take => acknowledge(storeroom.take_order(stock, job))
    :cancel => acknowledge(storeroom.cancel(job.request))
    :count => acknowledge(storeroom.count(stock, job.request))
    :shelf => storeroom.shelf(stock, job.request)
  } catch storeroom.Unsure(_) {
    none  // The bench asks again, and then finds out.
  }
}

// Returns a request's reply, or none if it gets none.
type Respond = concurrent fn(Job) -> Text? fails Refusal

fn handle_datagram(socket: net.Socket, datagram: Datagram, respond: Respond) {
  request = protocol.read_request(datagram.bytes) else return
  sender = datagram.sender.endpoint() else panic("a UDP sender has an address")
  reply = respond(Job { sender, request }) catch refusal {
    refusal_reply(request.reference, refusal)
  }

  send_reply(socket, datagram.sender, request.reference, reply else return)
}

fn next_datagram(socket: net.Socket) -> tasks.Next<Datagram> {
  var bytes = List<u8>()
  match Udp.receive(socket, edit bytes, max_datagram_size) {
    :ok(_, sender) => :ok(Datagram { sender, bytes })
    :refused | :timed_out => :not_yet
    :closed | :canceled | :malformed => :done
  }
}

// Gives each datagram a task of its own. Returns true if it was canceled, and false if the socket
// failed.
fn serve(socket: net.Socket, respond: Respond) -> Bool {
  tasks.workers<Datagram>(
    limits: tasks.request_limits,
    () => next_datagram(socket),
    datagram => handle_datagram(socket, datagram, respond),
  )

  tasks.is_canceled()
}

fn listen(address: net.Address, respond: Respond) -> u8 {
  _serving = serving.begin()
  socket = net.listen_udp(address.host, address.port) catch e {
    return io.report(1, "whichbox: {e}")
  }

  Console.line("listening on {address}")
  was_told_to_stop =
    tasks.cancel_when(() => serve(socket, respond), () => { _ = Signal.wait_for_term() })
  if was_told_to_stop { 0 } else { io.report(1, "whichbox: the socket failed") }
}

// The store is already open. Nothing is answered unless it has every change that was acknowledged.
fn check_data_and_listen(folder: Path, address: net.Address, stock: Shop) -> u8 {
  mark = watermark.check(folder) catch e { return io.report(2, "whichbox: {e}") }
  with Watermark = take mark, NoteTurns = semaphore.Semaphore.new(1) {
    database.upkeep().run(() => {
      watermark.catch_up() catch _ {}  // It's tried again before anything is acknowledged.
      listen(address, job => respond_with_shelf(job, stock))
    }) catch e {
      io.report(1, "whichbox: {e.detail()}")
    }
  }
}

fn open_data_and_listen(folder: Path, address: net.Address, stock: Shop) -> u8 {
  store = database.open_in(folder) catch e { return io.report(2, "whichbox: {e.detail()}") }
  with saved_state.Store = take store, Turns = semaphore.Semaphore.new(1) {
    check_data_and_listen(folder, address, stock)
  }
}

// The exit code is 2 for a bad option, shop file or data folder, and 1 if the socket can't be used
// or the shelf can't be closed.
fn main() -> u8 {
  options = cli.read<Options>("whichbox") catch e { return cli.report(e) }
  stock = shop.load(options.shop.path()) catch e { return io.report(2, "whichbox: {e}") }
  with Intake = Jobs.new() {
    if options.data is some(folder) {
      open_data_and_listen(folder.path(), options.listen, stock)
    } else {
      listen(options.listen, job => respond_without_shelf(job, stock))
    }
  }
}
