// Tries the built server over real sockets, with its largest orders and a bench that floods it.
// This starts in an empty folder, with the program's path in PROGRAM and a free port in PORT.
import arrays
import exec
import io
import net
import random
import settings
import tasks

const shop_json: [u8] = embed "../shop.json"

const large_order =
  "courier HARBOR*10 MEADOWS*15 SPIES*15 DUEL*10 TOWER*10 CARDS*20 MOSAIC*10 TYCOON*10"

fn connect(port: net.Port) -> net.Socket {
  :ok(socket) = Udp.connect("127.0.0.1", port) else panic("there's no socket")
  socket
}

fn send(socket: net.Socket, request: Str) {
  if Udp.write(socket, request) is not :sent { panic("the request wasn't sent") }
}

fn receive(socket: net.Socket) -> Text {
  var reply = List<u8>()
  :ok(_, _) = tasks.limit_waits(60s, () => Udp.receive(socket, edit reply, 65_535))
    else panic("there was no reply")
  reply.utf8_lossy()
}

// Returns how many parcels the order took.
fn pack_a_hundred(socket: net.Socket, name: Str, order: Str) -> Int {
  start = Clock.monotonic()
  send(socket, "pack {name} {order}")
  reply = receive(socket)
  lines = reply.lines()
  Console.print("{lines[0]}: {reply.size} bytes in {Clock.monotonic() - start}")
  if lines.count(line => line.starts_with("place ")) != 100 { panic("it wasn't all packed") }
  lines.count(line => line.starts_with("parcel "))
}

// Runs `talk` while a server with this shop file listens at `port`.
fn with_server(shop: [u8], port: net.Port, talk: fn(net.Socket)) {
  io.save("shop.json", shop)
  program = Env.get("PROGRAM") else panic("PROGRAM isn't set")
  command = exec.any_program(program, ["--listen", "127.0.0.1:{port}", "--shop", "shop.json"])
  :started(server) = exec.start(command, exec.Start { output: :pipe, error: :inherit })
    else panic("the server didn't start")
  if Exec.stream(server, :output)?.next() is none { panic("the server didn't start") }

  talk(connect(port))
  if exec.stop(server, :term, 10s) is not :exited(0) { panic("the server didn't stop cleanly") }
}

fn flood(socket: net.Socket) {
  for _ in 0..40 { send(socket, "pack same {large_order}") }
  for n in 1..40 { send(socket, "pack {n} {large_order}") }

  replies = List.filled_by(40, _ => receive(socket))
  planned = replies.count(reply => reply.starts_with("ok "))
  busy = replies.count(reply => reply.ends_with(" busy\n"))
  if planned < 8 or busy == 0 or planned + busy != 40 { panic("the quota wasn't kept") }
  if replies.count(reply => reply.starts_with("ok same ")) != 1 { panic("a repeat was planned") }
}

fn longest_code(kind: Str, number: Int) -> Text { "{kind}{number}".pad_end(40, '.') }

fn extent(edit rng: random.Rng, low: Int, high: Int) -> Text {
  [a, b, c] = arrays.map([0; 3], _ => rng.between(low, high))
  "\{\"length\":{a},\"width\":{b},\"height\":{c}}"
}

// A shop with 10,000 games, 60 cartons and 40 rates, whose games have sides from `low` to `high`.
fn large_shop(low: Int, high: Int, max_load_grams: Int) -> Text {
  var rng = random.new(1)
  games = List.filled_by(10_000, n => """
    \{"code":"{longest_code("game", n)}","size":{extent(edit rng, low, high)},
    "grams":{rng.between(50, 400)},"max_load_grams":{max_load_grams},"must_lie_flat":{n % 4 == 0}}
    """)
  cartons = List.filled_by(60, n => {
    size = extent(edit rng, 150 + 4 * n, 200 + 5 * n)
    """
      \{"code":"{longest_code("carton", n)}","inside":{size},"outside":{size},"padding":10,
      "grams":300,"max_grams":40000,"cents":{50 + 9 * n}}
      """
  })

  rates = List.filled_by(40, n => """
    \{"code":"{longest_code("rate", n)}","max_size":{extent(edit rng, 500, 600)},
    "max_grams":{1000 * (n + 1)},"cents":{400 + 20 * n}}
    """)
  """
    \{"games":[{games.join(",")}],"cartons":[{cartons.join(",")}],
    "methods":[\{"code":"post","rates":[{rates.join(",")}]}]}
    """
}

fn main() {
  port = settings.port("PORT") else panic("PORT isn't set")
  with_server(shop_json, port, socket => {
    _ = pack_a_hundred(socket, "mixed", large_order)
    flood(socket)

    send(socket, "pack longest post{" CARDS".repeat(10_900)}")
    if receive(socket) != "refused longest too-many-games 100\n" { panic("it wasn't refused") }
  })

  all_different = "post {List.filled_by(100, n => longest_code("game", n)).join(" ")}"
  with_server(large_shop(20, 90, 20_000), port, socket => {
    if pack_a_hundred(socket, "tiny", all_different) != 1 { panic("they fit in one carton") }
  })

  with_server(large_shop(40, 220, 600), port, socket => {
    _ = pack_a_hundred(socket, "fragile", all_different)
  })

  with_server(large_shop(280, 380, 0), port, socket => {
    if pack_a_hundred(socket, "huge", all_different) != 100 { panic("no two fit in a carton") }
  })
}
