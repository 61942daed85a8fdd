// Starts the built server, whose path is in PROGRAM, and talks to it over a real socket.
import exec
import io
import json
import net
import random
import tasks
import /src/shop { ShopFile }
import ./bench { Slip }

pub fn connect(port: net.Port) -> net.Socket {
  :ok(socket) = Udp.connect("127.0.0.1", port) else panic("there's no socket")
  socket
}

pub fn send(socket: net.Socket, request: Str) {
  if Udp.write(socket, request) is not :sent { panic("the request wasn't sent") }
}

pub fn receive(socket: net.Socket) -> Text {
  var reply = List<u8>()
  :ok(_, _) = tasks.limit_waits(60s, () => Udp.receive(socket, edit reply, 65_535))
    else panic("there was no reply")
  reply.utf8_lossy()
}

// Returns the reply, and its price if it's a plan.
pub fn ask(socket: net.Socket, file: ShopFile, slip: Slip) -> (Text, Int?) {
  send(socket, slip.request())
  reply = receive(socket)
  (reply, bench.check(file, slip, reply) catch e { panic("{e.about}: {slip.request()}") })
}

// The carton of each of a plan's parcels.
pub fn cartons_in(reply: Str) -> List<Text> {
  reply.lines()
    .filter(line => line.starts_with("parcel "))
    .map(line => Text(line.words().list()[3]))
}

// Records a stocktake of each of these cartons.
pub fn restock(socket: net.Socket, counts: Map<Text, Size>) {
  for code, left in counts {
    send(socket, "count {Random.below(1 << 60)} {code} {left}")
    if not receive(socket).ends_with(" {code} left {left}\n") { panic("it wasn't counted") }
  }
}

// Like `ask`, for a shelf with these counts. The price is none for a refusal.
pub fn ask_from(
  counts: Map<Text, Size>,
  socket: net.Socket,
  file: ShopFile,
  slip: Slip,
) -> (Text, Int?) {
  send(socket, slip.request())
  reply = receive(socket)
  if reply.starts_with("refused {slip.reference} out-of-cartons ") { return (reply, none) }
  used = cartons_in(reply)
  if counts.any((code, left) => used.count(each => each == code) > left) {
    panic("too many cartons: {slip.request()}")
  }

  (reply, bench.check(file, slip, reply) catch e { panic("{e.about}: {slip.request()}") })
}

// Gives every carton an ample count, asks for the usual plan, and then takes away some of the
// cartons that it uses. Returns the counts.
pub fn run_short(
  socket: net.Socket,
  file: ShopFile,
  slip: Slip,
  edit rng: random.Rng,
) -> Map<Text, Size> {
  var counts = Map.of(file.cartons, carton => (Text(carton.code), Size(1000)))
  restock(socket, counts)
  used = cartons_in(ask(socket, file, slip).0)
  for run in used.sorted().chunks_by(code => code) { counts[run[0]] = rng.below(run.size) }
  restock(socket, counts)
  counts
}

// Runs `talk` while a server with this shop file listens at `port`.
pub fn with_server(shop: [u8], port: net.Port, talk: fn(net.Socket, ShopFile)) {
  run_server(shop, port, [], talk)
}

// The same, with a shelf that's kept in the folder `shelf`.
pub fn with_shelf(shop: [u8], port: net.Port, talk: fn(net.Socket, ShopFile)) {
  run_server(shop, port, ["--data", "shelf"], talk)
}

fn run_server(shop: [u8], port: net.Port, options: [Text], talk: fn(net.Socket, ShopFile)) {
  io.save("shop.json", shop)
  program = Env.get("PROGRAM") else panic("PROGRAM isn't set")
  usual: List<Text> = ["--listen", "127.0.0.1:{port}", "--shop", "shop.json"]
  command = exec.any_program(program, usual + options)
  :started(server) = exec.start(command, exec.Start { output: :pipe, error: :inherit })
    else panic("the server didn't start")
  if Exec.stream(server, :output)?.next() is none { panic("the server didn't start") }

  talk(connect(port), json.decode_strict<ShopFile>(shop))
  if exec.stop(server, :term, 10s) is not :exited(0) { panic("the server didn't stop cleanly") }
}
