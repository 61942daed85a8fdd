// Checks how long the built server keeps the bench waiting. It needs a machine that's otherwise
// idle. Run it in an empty folder, with the program's path in PROGRAM and a free port in PORT.
import json
import net
import random
import settings
import /src/geometry { Extent }
import /src/shop { Carton, Game, Method, Rate, ShopFile }
import /test/support/bench { Slip }
import /test/support/server { ask, ask_from, restock, run_short, with_server, with_shelf }
import /test/support/shops { any_extent, shop_json }

// `wait_for` sets the shelf up for an order, asks for its plan, and returns how long that took.
fn expect_within(
  limit: Duration,
  about: Str,
  slips: [Slip],
  wait_for: fn(Slip, edit random.Rng) -> Duration,
) {
  var longest = 0s, rng = random.new(1)
  for slip in slips { longest = max(longest, wait_for(slip, edit rng)) }
  Console.print("{slips[0].games.size} games, {about}: at most {longest}, of {limit}")
  if longest > limit { panic("the bench waited too long") }
}

fn timed(request: fn() -> (Text, Int?)) -> Duration {
  start = Clock.monotonic()
  _ = request()
  Clock.monotonic() - start
}

// The order is short of every carton in its usual plan.
fn wait_when_short(
  socket: net.Socket,
  file: ShopFile,
  slip: Slip,
  edit rng: random.Rng,
) -> Duration {
  counts = run_short(socket, file, slip, edit rng)
  timed(() => ask_from(counts, socket, file, slip))
}

// Only LARGE can send some of the order's games, and there may be too few of it.
fn wait_when_needy(
  socket: net.Socket,
  file: ShopFile,
  slip: Slip,
  edit rng: random.Rng,
) -> Duration {
  var counts = Map.of(file.cartons, carton => (Text(carton.code), Size(rng.below(120))))
  (counts["WIDE"], counts["BOARD"], counts["LARGE"]) = (0, 0, rng.below(12))
  restock(socket, counts)
  timed(() => ask_from(counts, socket, file, slip))
}

// Its 100 games go two bulky and two small to a parcel, in the dearest carton. The other 59 are
// tall enough for that but would crush one, which it takes a full search of each to find out.
fn slow_shop(edit rng: random.Rng) -> ShopFile {
  games = List.filled_by(100, n => Game {
    code: "G{n}",
    size: if n % 2 == 0 { any_extent(edit rng, 280, 300) } else { any_extent(edit rng, 40, 80) },
    grams: 1000,
    max_load_grams: if n % 2 == 0 { 0 } else { 20_000 },
    must_lie_flat: false,
  })

  cartons = List.filled_by(60, n => {
    size = Extent { length: if n == 59 { 640 } else { 400 + 2 * n }, width: 400 + n, height: 640 }
    Carton {
      code: "C{n}",
      inside: size,
      outside: size,
      padding: 10,
      grams: 0,
      max_grams: 4000,
      cents: 50 + n,
    }
  })

  rate = Rate { code: "R", max_size: cartons[59].outside, max_grams: 4000, cents: 900 }
  ShopFile { games, cartons, methods: [Method { code: "post", rates: [rate] }] }
}

fn main() {
  port = settings.port("PORT") else panic("PORT isn't set")
  var rng = random.new(1)
  with_server(shop_json, port, (socket, file) => {
    for (count, limit) in [(4, 50ms), (10, 1s), (100, 2s)] {
      slips = List.filled_by(60, _ => bench.any_slip(file, count, edit rng))
      expect_within(limit, "no counts", slips, (slip, _) => timed(() => ask(socket, file, slip)))
    }
  })

  // The server stops an order at 30 seconds.
  slow = slow_shop(edit rng)
  slowest = Slip { reference: "slow", method: slow.methods[0], games: slow.games }
  with_server(json.encode(slow), port, (socket, file) => {
    expect_within(20s, "no counts", [slowest], (slip, _) => timed(() => ask(socket, file, slip)))
  })

  with_shelf(shop_json, port, (socket, file) => {
    for (count, limit) in [(4, 50ms), (10, 2s), (100, 4s)] {
      slips = List.filled_by(60, _ => bench.any_slip(file, count, edit rng))
      expect_within(limit, "short of cartons", slips, (slip, draws) => {
        wait_when_short(socket, file, slip, edit draws)
      })
    }

    for count in [20, 100] {
      slips = List.filled_by(40, _ => bench.any_slip(file, count, edit rng))
      expect_within(8s, "short of LARGE", slips, (slip, draws) => {
        wait_when_needy(socket, file, slip, edit draws)
      })
    }
  })

  with_shelf(json.encode(slow), port, (socket, file) => {
    expect_within(40s, "short of cartons", [slowest], (slip, draws) => {
      wait_when_short(socket, file, slip, edit draws)
    })
  })
}
