// Tries the built server over real sockets, with drawn orders, its largest ones, and a flood.
// This starts in an empty folder, with the program's path in PROGRAM and a free port in PORT.
import arrays
import exec
import io
import json
import net
import random
import settings
import tasks
import /src/shop { ShopFile }
import ./support/bench { Slip }
import ./support/optimum

const shop_json: [u8] = embed "../shop.json"

const large_order: [(Text, Int)] = [
  ("HARBOR", 10),
  ("MEADOWS", 15),
  ("SPIES", 15),
  ("DUEL", 10),
  ("TOWER", 10),
  ("CARDS", 20),
  ("MOSAIC", 10),
  ("TYCOON", 10),
]

fn large_slip(file: ShopFile, reference: Str) -> Slip {
  games = large_order.flat_map(((code, quantity)) => {
    List.filled(quantity, file.games.first_where(game => game.code == code) else panic("it's sold"))
  })

  method = file.methods.first_where(each => each.code == "courier") else panic("it's offered")
  Slip { reference, method, games }
}

fn connect(port: net.Port) -> net.Socket {
  :ok(socket) = Udp.connect("127.0.0.1", port) else panic("there's no socket")
  socket
}

fn send(socket: net.Socket, request: Str) {
  if Udp.write(socket, request) is not :sent { panic("the request wasn't sent") }
}

fn receive(socket: net.Socket) -> Text {
  var reply = List<u8>()
  :ok(_, _) = tasks.limit_waits(60s, () => Udp.receive(socket, edit reply, 65_535))
    else panic("there was no reply")
  reply.utf8_lossy()
}

// Returns the reply, and its price if it's a plan.
fn ask(socket: net.Socket, file: ShopFile, slip: Slip) -> (Text, Int?) {
  send(socket, slip.request())
  reply = receive(socket)
  (reply, bench.check(file, slip, reply) catch e { panic("{e.about}: {slip.request()}") })
}

// Returns how many parcels the order took.
fn pack_a_hundred(socket: net.Socket, file: ShopFile, slip: Slip) -> Int {
  start = Clock.monotonic()
  (reply, _) = ask(socket, file, slip)
  lines = reply.lines()
  Console.print("{lines[0]}: {reply.size} bytes in {Clock.monotonic() - start}")
  if lines.count(line => line.starts_with("place ")) != 100 { panic("it wasn't all packed") }
  lines.count(line => line.starts_with("parcel "))
}

// Runs `talk` while a server with this shop file listens at `port`.
fn with_server(shop: [u8], port: net.Port, talk: fn(net.Socket, ShopFile)) {
  io.save("shop.json", shop)
  program = Env.get("PROGRAM") else panic("PROGRAM isn't set")
  command = exec.any_program(program, ["--listen", "127.0.0.1:{port}", "--shop", "shop.json"])
  :started(server) = exec.start(command, exec.Start { output: :pipe, error: :inherit })
    else panic("the server didn't start")
  if Exec.stream(server, :output)?.next() is none { panic("the server didn't start") }

  talk(connect(port), json.decode_strict<ShopFile>(shop))
  if exec.stop(server, :term, 10s) is not :exited(0) { panic("the server didn't stop cleanly") }
}

fn flood(socket: net.Socket, file: ShopFile) {
  for _ in 0..40 { send(socket, large_slip(file, "same").request()) }
  for n in 1..40 { send(socket, large_slip(file, "{n}").request()) }

  replies = List.filled_by(40, _ => receive(socket))
  planned = replies.count(reply => reply.starts_with("ok "))
  busy = replies.count(reply => reply.ends_with(" busy\n"))
  if planned < 8 or busy == 0 or planned + busy != 40 { panic("the quota wasn't kept") }
  if replies.count(reply => reply.starts_with("ok same ")) != 1 { panic("a repeat was planned") }
}

// Nobody knows the optimum for these, so they're held to what they cost when this was written.
fn stay_as_cheap_as_before(socket: net.Socket, file: ShopFile) {
  var rng = random.new(1), total = 0
  for count in 4..=100 by 4 {
    slip = bench.any_slip(file, count, edit rng)
    total += ask(socket, file, slip).1 else 0
  }

  Console.print("drawn orders from the sample shop: {total} cents")
  if total * 100 > 126_798 * 101 { panic("large orders have become dearer") }
}

// Past ten games the split is a heuristic. When this was written, the worst of these orders was
// 15% over its optimum, and they were 1.2% over in all. Sending each game alone is 77% over.
fn stay_near_the_optimum(port: net.Port) {
  var total = 0, lowest_total = 0
  for count in 11..=100 by 2 {
    var rng = random.new(count)
    shop = optimum.any_stacking_shop(kinds: 3, is_fragile: rng.chance(0.5), edit rng)
    games = List.filled_by(count, _ => shop.games[rng.below(3)])
    slip = Slip { reference: "{count}", method: shop.methods[0], games }
    (lowest, _) = optimum.cheapest(games, shop.cartons, slip.method, optimum.holds_stack)
      else panic("it can be sent")
    with_server(json.encode(shop), port, (socket, file) => {
      cents = ask(socket, file, slip).1 else panic("it can be sent")
      if cents < lowest or cents * 100 > lowest * 120 {
        panic("{count} games cost {cents}, not {lowest}")
      }

      total += cents
    })

    lowest_total += lowest
  }

  Console.print("stacking shops: {total} cents, where the optimum is {lowest_total}")
  if total * 100 > lowest_total * 102 { panic("large orders are too dear") }
}

fn longest_code(kind: Str, number: Int) -> Text { "{kind}{number}".pad_end(40, '.') }

fn extent(edit rng: random.Rng, low: Int, high: Int) -> Text {
  [a, b, c] = arrays.map([0; 3], _ => rng.between(low, high))
  "\{\"length\":{a},\"width\":{b},\"height\":{c}}"
}

// A shop with 10,000 games, 60 cartons and 40 rates, whose games have sides from `low` to `high`.
fn large_shop(low: Int, high: Int, max_load_grams: Int) -> Text {
  var rng = random.new(1)
  games = List.filled_by(10_000, n => """
    \{"code":"{longest_code("game", n)}","size":{extent(edit rng, low, high)},
    "grams":{rng.between(50, 400)},"max_load_grams":{max_load_grams},"must_lie_flat":{n % 4 == 0}}
    """)
  cartons = List.filled_by(60, n => {
    size = extent(edit rng, 150 + 4 * n, 200 + 5 * n)
    """
      \{"code":"{longest_code("carton", n)}","inside":{size},"outside":{size},"padding":10,
      "grams":300,"max_grams":40000,"cents":{50 + 9 * n}}
      """
  })

  rates = List.filled_by(40, n => """
    \{"code":"{longest_code("rate", n)}","max_size":{extent(edit rng, 500, 600)},
    "max_grams":{1000 * (n + 1)},"cents":{400 + 20 * n}}
    """)
  """
    \{"games":[{games.join(",")}],"cartons":[{cartons.join(",")}],
    "methods":[\{"code":"post","rates":[{rates.join(",")}]}]}
    """
}

fn all_different(file: ShopFile, reference: Str) -> Slip {
  Slip { reference, method: file.methods[0], games: file.games[..100] }
}

fn main() {
  port = settings.port("PORT") else panic("PORT isn't set")
  with_server(shop_json, port, (socket, file) => {
    _ = pack_a_hundred(socket, file, large_slip(file, "mixed"))
    stay_as_cheap_as_before(socket, file)
    flood(socket, file)

    send(socket, "pack longest post{" CARDS".repeat(10_900)}")
    if receive(socket) != "refused longest too-many-games 100\n" { panic("it wasn't refused") }
  })

  with_server(large_shop(20, 90, 20_000), port, (socket, file) => {
    if pack_a_hundred(socket, file, all_different(file, "tiny")) != 1 {
      panic("they fit in one carton")
    }
  })

  with_server(large_shop(40, 220, 600), port, (socket, file) => {
    _ = pack_a_hundred(socket, file, all_different(file, "fragile"))
  })

  with_server(large_shop(280, 380, 0), port, (socket, file) => {
    if pack_a_hundred(socket, file, all_different(file, "huge")) != 100 {
      panic("no two fit in a carton")
    }
  })

  stay_near_the_optimum(port)
}
