// Tries the built server over real sockets, with its largest orders and a bench that floods it.
// This starts in an empty folder, with the program's path in PROGRAM and a free port in PORT.
import json
import net
import random
import settings
import /src/shop { ShopFile }
import ./support/bench { Slip }
import ./support/server {
  ask, ask_from, cartons_in, receive, restock, run_short, send, with_server, with_shelf,
}
import ./support/shops { any_extent, shop_json }

const large_order: [(Text, Int)] = [
  ("HARBOR", 10),
  ("MEADOWS", 15),
  ("SPIES", 15),
  ("DUEL", 10),
  ("TOWER", 10),
  ("CARDS", 20),
  ("MOSAIC", 10),
  ("TYCOON", 10),
]

fn large_slip(file: ShopFile, reference: Str) -> Slip {
  games = large_order.flat_map(((code, quantity)) => {
    List.filled(quantity, file.games.first_where(game => game.code == code) else panic("it's sold"))
  })

  method = file.methods.first_where(each => each.code == "courier") else panic("it's offered")
  Slip { reference, method, games }
}

// Returns how many parcels the order took.
fn pack_a_hundred(socket: net.Socket, file: ShopFile, slip: Slip) -> Int {
  start = Clock.monotonic()
  (reply, _) = ask(socket, file, slip)
  lines = reply.lines()
  Console.print("{lines[0]}: {reply.size} bytes in {Clock.monotonic() - start}")
  if lines.count(line => line.starts_with("place ")) != 100 { panic("it wasn't all packed") }
  lines.count(line => line.starts_with("parcel "))
}

fn flood(socket: net.Socket, file: ShopFile) {
  (unhurried, _) = ask(socket, file, large_slip(file, "alone"))
  for _ in 0..40 { send(socket, large_slip(file, "same").request()) }
  for n in 1..40 { send(socket, large_slip(file, "{n}").request()) }

  replies = List.filled_by(40, _ => receive(socket))
  planned = replies.count(reply => reply.starts_with("ok "))
  busy = replies.count(reply => reply.ends_with(" busy\n"))
  if planned < 8 or busy == 0 or planned + busy != 40 { panic("the quota wasn't kept") }
  if replies.count(reply => reply.starts_with("ok same ")) != 1 { panic("a repeat was planned") }
  if replies.any(
    reply => reply.starts_with("ok ") and reply.lines()[1..] != unhurried.lines()[1..]
  ) {
    panic("a busy server gave another plan")
  }
}

fn as_take(slip: Slip) -> Text { "take{slip.request().trim_prefix("pack")}" }

fn take_a_hundred(socket: net.Socket, file: ShopFile, slip: Slip) {
  var rng = random.new(1)
  counts = run_short(socket, file, slip, edit rng)
  start = Clock.monotonic()
  (quote, cents) = ask_from(counts, socket, file, slip)
  Console.print("short of cartons, {quote.lines()[0]}: in {Clock.monotonic() - start}")
  send(socket, as_take(slip))
  if cents is none or receive(socket) != quote { panic("it wasn't taken as it was quoted") }
}

// Most of the cartons are no use to half of these games, so the order is planned in two parts.
fn take_a_hundred_in_parts(socket: net.Socket, file: ShopFile) {
  var counts = Map.of(file.cartons, carton => (Text(carton.code), Size(20)))
  (counts["WIDE"], counts["BOARD"], counts["LARGE"]) = (0, 0, 12)
  restock(socket, counts)

  start = Clock.monotonic()
  insist(socket, "take parts post HARBOR*50 TYCOON*50", "ok parts parcels ")
  Console.print("100 games were taken in two parts in {Clock.monotonic() - start}")
}

// Quotes and takes share the quota, and large takes that overlap never share a carton.
fn flood_the_shelf(socket: net.Socket, file: ShopFile) {
  restock(
    socket,
    Map.of(
      file.cartons,
      carton => (Text(carton.code), Size(if carton.code == "LARGE" { 20 } else { 1000 })),
    ),
  )
  for n in 0..20 {
    slip = large_slip(file, "flood{n}")
    send(socket, if n % 2 == 0 { as_take(slip) } else { slip.request() })
  }

  replies = List.filled_by(20, _ => receive(socket))
  if replies.count(reply => reply.starts_with("ok ")) != 8 { panic("the quota wasn't kept") }
  taken = replies.filter(reply => [0, 2, 4, 6].any(n => reply.starts_with("ok flood{n} ")))
  used = taken.flat_map(reply => cartons_in(reply)).count(code => code == "LARGE")
  send(socket, "shelf s")
  if not receive(socket).contains("LARGE left {20 - used}\n") { panic("a carton was lost") }
}

fn insist(socket: net.Socket, request: Str, wanted: Str) {
  send(socket, request)
  if not receive(socket).contains(wanted) { panic("`{request}` didn't get `{wanted}`") }
}

// This cancel has the most receipts to look through for a later stocktake.
fn cancel_the_oldest_delivery(socket: net.Socket) {
  insist(socket, "count before MAILER 7", " left 7\n")
  insist(socket, "count oldest MAILER +100000", " left 100007\n")
  for n in 1..10_000 { insist(socket, "count later{n} SMALL {n}", " left {n}\n") }

  start = Clock.monotonic()
  insist(socket, "cancel oldest", "ok oldest cancelled\n")
  Console.print("the oldest delivery was cancelled in {Clock.monotonic() - start}")
  insist(socket, "shelf s", "MAILER left 7\n")
}

fn longest_code(kind: Str, number: Int) -> Text { "{kind}{number}".pad_end(40, '.') }

fn extent_json(edit rng: random.Rng, low: Int, high: Int) -> Text {
  json.encode(any_extent(edit rng, low, high))
}

// A shop with 10,000 games, 60 cartons and 40 rates, whose games have sides from `low` to `high`.
fn large_shop(low: Int, high: Int, max_load_grams: Int) -> Text {
  var rng = random.new(1)
  games = List.filled_by(10_000, n => """
    \{"code":"{longest_code("game", n)}","size":{extent_json(edit rng, low, high)},
    "grams":{rng.between(50, 400)},"max_load_grams":{max_load_grams},"must_lie_flat":{n % 4 == 0}}
    """)
  cartons = List.filled_by(60, n => {
    size = extent_json(edit rng, 150 + 4 * n, 200 + 5 * n)
    """
      \{"code":"{longest_code("carton", n)}","inside":{size},"outside":{size},"padding":10,
      "grams":300,"max_grams":40000,"cents":{50 + 9 * n}}
      """
  })

  rates = List.filled_by(40, n => """
    \{"code":"{longest_code("rate", n)}","max_size":{extent_json(edit rng, 500, 600)},
    "max_grams":{1000 * (n + 1)},"cents":{400 + 20 * n}}
    """)
  """
    \{"games":[{games.join(",")}],"cartons":[{cartons.join(",")}],
    "methods":[\{"code":"post","rates":[{rates.join(",")}]}]}
    """
}

fn all_different(file: ShopFile, reference: Str) -> Slip {
  Slip { reference, method: file.methods[0], games: file.games[..100] }
}

fn main() {
  port = settings.port("PORT") else panic("PORT isn't set")
  with_server(shop_json, port, (socket, file) => {
    _ = pack_a_hundred(socket, file, large_slip(file, "mixed"))
    flood(socket, file)

    send(socket, "pack longest post{" CARDS".repeat(10_900)}")
    if receive(socket) != "refused longest too-many-games 100\n" { panic("it wasn't refused") }
  })

  with_server(large_shop(20, 90, 20_000), port, (socket, file) => {
    if pack_a_hundred(socket, file, all_different(file, "tiny")) != 1 {
      panic("they fit in one carton")
    }
  })

  with_server(large_shop(40, 220, 600), port, (socket, file) => {
    _ = pack_a_hundred(socket, file, all_different(file, "fragile"))
  })

  with_server(large_shop(280, 380, 0), port, (socket, file) => {
    if pack_a_hundred(socket, file, all_different(file, "huge")) != 100 {
      panic("no two fit in a carton")
    }
  })

  with_shelf(shop_json, port, (socket, file) => {
    take_a_hundred(socket, file, large_slip(file, "mixed"))
    take_a_hundred_in_parts(socket, file)
    flood_the_shelf(socket, file)
    cancel_the_oldest_delivery(socket)
  })

  with_shelf(large_shop(40, 220, 600), port, (socket, file) => {
    take_a_hundred(socket, file, all_different(file, "fragile"))
  })
}
