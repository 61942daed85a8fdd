// Tries the built server over a real socket. This starts in an empty folder, with the program's
// path in PROGRAM and a free port in PORT.
import exec
import io
import net
import settings
import tasks

const shop_json: [u8] = embed "../shop.json"

fn ask(port: net.Port, request: Str) -> Text {
  :ok(socket) = Udp.connect("127.0.0.1", port) else panic("there's no socket")
  if Udp.write(socket, request) is not :sent { panic("the request wasn't sent") }

  var reply = List<u8>()
  :ok(_, _) = tasks.limit_waits(30s, () => Udp.receive(socket, edit reply, 65_535))
    else panic("there was no reply")
  reply.utf8_lossy()
}

// Runs `talk` while a server with this shop file listens at `port`.
fn with_server(shop: [u8], port: net.Port, talk: fn()) {
  io.save("shop.json", shop)
  program = Env.get("PROGRAM") else panic("PROGRAM isn't set")
  command = exec.any_program(program, ["--listen", "127.0.0.1:{port}", "--shop", "shop.json"])
  :started(server) = exec.start(command, exec.Start { output: :pipe, error: :inherit })
    else panic("the server didn't start")
  if Exec.stream(server, :output)?.next() is none { panic("the server didn't start") }

  talk()
  if exec.stop(server, :term, 10s) is not :exited(0) { panic("the server didn't stop cleanly") }
}

fn main() {
  port = settings.port("PORT") else panic("PORT isn't set")
  with_server(shop_json, port, () => {
    reply = ask(port, "pack 1 locker HARBOR CARDS*2")
    if not reply.starts_with("ok 1 ") { panic("a small order wasn't packed") }
  })
}
