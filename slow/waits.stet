// Checks how long the built server keeps the bench waiting. It needs a machine that's otherwise
// idle. Run it in an empty folder, with the program's path in PROGRAM and a free port in PORT.
import json
import net
import random
import settings
import /src/geometry { Extent }
import /src/shop { Carton, Game, Method, Rate, ShopFile }
import /test/support/bench { Slip }
import /test/support/server { ask, ask_from, restock, run_short, with_server, with_shelf }
import /test/support/shops { any_extent, shop_json }

fn expect_within(limit: Duration, socket: net.Socket, file: ShopFile, slips: [Slip]) {
  var longest = 0s
  for slip in slips {
    start = Clock.monotonic()
    _ = ask(socket, file, slip)
    longest = max(longest, Clock.monotonic() - start)
  }

  Console.print("{slips[0].games.size} games: at most {longest}, of {limit}")
  if longest > limit { panic("the bench waited too long") }
}

// Each order is short of every carton in its usual plan.
fn expect_short_within(limit: Duration, socket: net.Socket, file: ShopFile, slips: [Slip]) {
  var longest = 0s, rng = random.new(1)
  for slip in slips {
    counts = run_short(socket, file, slip, edit rng)
    start = Clock.monotonic()
    _ = ask_from(counts, socket, file, slip)
    longest = max(longest, Clock.monotonic() - start)
  }

  Console.print("{slips[0].games.size} games, short of cartons: at most {longest}, of {limit}")
  if longest > limit { panic("the bench waited too long") }
}

// Only LARGE can send some of each order's games, and there may be too few of it.
fn expect_needy_within(limit: Duration, socket: net.Socket, file: ShopFile, slips: [Slip]) {
  var longest = 0s, rng = random.new(1)
  for slip in slips {
    var counts = Map.of(file.cartons, carton => (Text(carton.code), Size(rng.below(120))))
    (counts["WIDE"], counts["BOARD"], counts["LARGE"]) = (0, 0, rng.below(12))
    restock(socket, counts)
    start = Clock.monotonic()
    _ = ask_from(counts, socket, file, slip)
    longest = max(longest, Clock.monotonic() - start)
  }

  Console.print("{slips[0].games.size} games, short of LARGE: at most {longest}, of {limit}")
  if longest > limit { panic("the bench waited too long") }
}

// Its 100 games go two bulky and two small to a parcel, in the dearest carton. The other 59 are
// tall enough for that but would crush one, which it takes a full search of each to find out.
fn slow_shop(edit rng: random.Rng) -> ShopFile {
  games = List.filled_by(100, n => Game {
    code: "G{n}",
    size: if n % 2 == 0 { any_extent(edit rng, 280, 300) } else { any_extent(edit rng, 40, 80) },
    grams: 1000,
    max_load_grams: if n % 2 == 0 { 0 } else { 20_000 },
    must_lie_flat: false,
  })

  cartons = List.filled_by(60, n => {
    size = Extent { length: if n == 59 { 640 } else { 400 + 2 * n }, width: 400 + n, height: 640 }
    Carton {
      code: "C{n}",
      inside: size,
      outside: size,
      padding: 10,
      grams: 0,
      max_grams: 4000,
      cents: 50 + n,
    }
  })

  rate = Rate { code: "R", max_size: cartons[59].outside, max_grams: 4000, cents: 900 }
  ShopFile { games, cartons, methods: [Method { code: "post", rates: [rate] }] }
}

fn main() {
  port = settings.port("PORT") else panic("PORT isn't set")
  var rng = random.new(1)
  with_server(shop_json, port, (socket, file) => {
    for (count, limit) in [(4, 50ms), (10, 1s), (100, 2s)] {
      expect_within(
        limit,
        socket,
        file,
        List.filled_by(60, _ => bench.any_slip(file, count, edit rng)),
      )
    }
  })

  // The server stops an order at 30 seconds.
  slow = json.encode(slow_shop(edit rng))
  with_server(slow, port, (socket, file) => {
    slip = Slip { reference: "slow", method: file.methods[0], games: file.games }
    expect_within(20s, socket, file, [slip])
  })

  with_shelf(shop_json, port, (socket, file) => {
    for (count, limit) in [(4, 50ms), (10, 2s), (100, 4s)] {
      slips = List.filled_by(60, _ => bench.any_slip(file, count, edit rng))
      expect_short_within(limit, socket, file, slips)
    }

    for count in [20, 100] {
      slips = List.filled_by(40, _ => bench.any_slip(file, count, edit rng))
      expect_needy_within(8s, socket, file, slips)
    }
  })

  with_shelf(slow, port, (socket, file) => {
    slip = Slip { reference: "slow", method: file.methods[0], games: file.games }
    expect_short_within(40s, socket, file, [slip])
  })
}
