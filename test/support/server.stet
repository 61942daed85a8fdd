// Starts the built server, whose path is in PROGRAM, and talks to it over a real socket.
import exec
import io
import json
import net
import tasks
import /src/shop { ShopFile }
import ./bench { Slip }

pub fn connect(port: net.Port) -> net.Socket {
  :ok(socket) = Udp.connect("127.0.0.1", port) else panic("there's no socket")
  socket
}

pub fn send(socket: net.Socket, request: Str) {
  if Udp.write(socket, request) is not :sent { panic("the request wasn't sent") }
}

pub fn receive(socket: net.Socket) -> Text {
  var reply = List<u8>()
  :ok(_, _) = tasks.limit_waits(60s, () => Udp.receive(socket, edit reply, 65_535))
    else panic("there was no reply")
  reply.utf8_lossy()
}

// Returns the reply, and its price if it's a plan.
pub fn ask(socket: net.Socket, file: ShopFile, slip: Slip) -> (Text, Int?) {
  send(socket, slip.request())
  reply = receive(socket)
  (reply, bench.check(file, slip, reply) catch e { panic("{e.about}: {slip.request()}") })
}

// Runs `talk` while a server with this shop file listens at `port`.
pub fn with_server(shop: [u8], port: net.Port, talk: fn(net.Socket, ShopFile)) {
  io.save("shop.json", shop)
  program = Env.get("PROGRAM") else panic("PROGRAM isn't set")
  command = exec.any_program(program, ["--listen", "127.0.0.1:{port}", "--shop", "shop.json"])
  :started(server) = exec.start(command, exec.Start { output: :pipe, error: :inherit })
    else panic("the server didn't start")
  if Exec.stream(server, :output)?.next() is none { panic("the server didn't start") }

  talk(connect(port), json.decode_strict<ShopFile>(shop))
  if exec.stop(server, :term, 10s) is not :exited(0) { panic("the server didn't stop cleanly") }
}
