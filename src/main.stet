// whichbox --listen HOST:PORT --shop FILE
//
// Answers each order from the packing bench with the cartons to use and where each game goes.

import cli
import cores
import io
import net
import serving
import tasks
import ./intake { Intake, Job, Jobs }
import ./parcel { Parcel }
import ./planner
import ./protocol { refusal_reply }
import ./rules
import ./shop { Carton, Order, Shop, max_order_size }
import ./wording

// No UDP datagram is larger, so none is dropped for its size.
const max_datagram_size = 65_535

// The planner stops itself long before this, which is only for a bug.
const planning_limits = tasks.Limits { cpu: :total(30s) }

data Options is cli.Cli {
  listen: net.Address,  // where the packing benches send their orders
  shop: cli.File,       // the JSON file of games, cartons and delivery methods
}

data Datagram { sender: net.Peer, bytes: List<u8> }

fn plan_or_refusal(reference: Str, cartons: [Carton], order: Order) -> Text {
  proved require order.games.size <= max_order_size

  claim if rules.can_each_go_alone(order.games, cartons, order.method.rates) {
    any parcels: List<Parcel> {
      rules.is_fit_to_send(cartons, order, parcels) and result == wording.plan(reference, parcels)
    }
  } else {
    any game in order.games {
      not rules.can_go_alone(game, cartons, order.method.rates)
        and result == "refused {reference} no-carton {game.code}\n"
    }
  }

  parcels = planner.plan(cartons, order) catch e {
    return refusal_reply(reference, :no_carton(e.game.code))
  }

  protocol.plan_reply(reference, parcels)
}

// Plans on a helper thread, so that other benches are heard meanwhile.
fn answer(reference: Str, cartons: [Carton], order: Order) -> Text {
  proved require order.games.size <= max_order_size

  reply = tasks.isolated(
    limits: planning_limits,
    () => cores.compute(() => plan_or_refusal(reference, cartons, order)),
  ) catch tasks.StopReport(report) {
    Log.line("order {reference} couldn't be planned: {report}")
    return refusal_reply(reference, :server_error)
  }

  reply else refusal_reply(reference, :busy)
}

// If a reply is lost, the bench asks again. But some systems won't send a datagram as large as the
// longest plans, and asking again would never help with that.
fn send_reply(socket: net.Socket, bench: net.Peer, reference: Str, reply: Str) {
  if Udp.reply(socket, bench, reply) is :refused {
    Log.line("the system wouldn't send the reply of {reply.size} bytes to order {reference}")
    _ = Udp.reply(socket, bench, refusal_reply(reference, :server_error))
  }
}

fn handle_datagram(socket: net.Socket, stock: Shop, datagram: Datagram) {
  request = protocol.read_request(datagram.bytes) else return
  sender = datagram.sender.endpoint() else panic("a UDP sender has an address")
  reference = request.reference

  order = request.order(stock) catch refusal {
    return send_reply(socket, datagram.sender, reference, refusal_reply(reference, refusal))
  }

  reply = match Intake.admit(Job { sender, request }) {
    :admitted(_ticket) => answer(reference, stock.cartons, order)
    :repeat => return
    :busy => refusal_reply(reference, :busy)
  }

  send_reply(socket, datagram.sender, reference, reply)
}

fn next_datagram(socket: net.Socket) -> tasks.Next<Datagram> {
  var bytes = List<u8>()
  match Udp.receive(socket, edit bytes, max_datagram_size) {
    :ok(_, sender) => :ok(Datagram { sender, bytes })
    :refused | :timed_out => :not_yet
    :closed | :canceled | :malformed => :done
  }
}

// Gives each datagram a task of its own. Returns true if it was canceled, and false if the socket
// failed.
fn serve(socket: net.Socket, stock: Shop) -> Bool {
  with Intake = Jobs.new() {
    tasks.workers<Datagram>(
      limits: tasks.request_limits,
      () => next_datagram(socket),
      datagram => handle_datagram(socket, stock, datagram),
    )
  }

  tasks.is_canceled()
}

// The exit code is 2 for a bad option or shop file, and 1 if the socket can't be used.
fn main() -> u8 {
  options = cli.read<Options>("whichbox") catch e { return cli.report(e) }
  stock = shop.load(options.shop.path()) catch e { return io.report(2, "whichbox: {e}") }
  _serving = serving.begin()
  socket = net.listen_udp(options.listen.host, options.listen.port) catch e {
    return io.report(1, "whichbox: {e}")
  }

  Console.line("listening on {options.listen}")
  was_told_to_stop =
    tasks.cancel_when(() => serve(socket, stock), () => { _ = Signal.wait_for_term() })
  if was_told_to_stop { 0 } else { io.report(1, "whichbox: the socket failed") }
}
