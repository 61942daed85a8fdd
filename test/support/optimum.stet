// The lowest price that an order could have, worked out with none of the server's code.
import random
import /src/geometry { Extent }
import /src/shop { Carton, Game, Method, Rate, ShopFile }
import ./bench

// Tries every stocked carton and every rate.
fn parcel_cents(
  games: [Game],
  cartons: [Carton],
  method: Method,
  holds: fn(Carton, [Game]) -> Bool,
) -> Int? {
  cartons
    .filter_map(carton => {
      postage = try bench.rates_for(method, carton, games).map(rate => rate.cents).min()
      if holds(carton, games) { carton.cents + postage } else { none }
    })
    .min()
}

// Returns the cents and the number of parcels. `holds` says whether games can share a carton.
pub fn cheapest(
  games: [Game],
  cartons: [Carton],
  method: Method,
  holds: fn(Carton, [Game]) -> Bool,
) -> (Int, Int)? {
  // A part of the order is a count for each kind of game. They're listed like the readings of an
  // odometer, so taking one part from another subtracts their positions.
  kinds =
    games.sorted_by(game => game.code).chunks_by(game => game.code).map(run => (run[0], run.size))
  var parts: List<List<Int>> = [[]]
  for (_, copies) in kinds {
    parts = parts.flat_map(part => List.filled_by(copies + 1, count => part + [count]))
  }

  var parcels = List<(Int, Int)>(), best: List<(Int, Int)?> = [(0, 0)]
  for at in 1..parts.size {
    var contents = List<Game>()
    for kind, count in parts[at] { contents.grow_by(count, kinds[kind].0) }
    if parcel_cents(contents, cartons, method, holds) is some(cents) { parcels.push((at, cents)) }

    costs = parcels.filter_map(((first, cents)) => {
      for kind, count in parts[first] {
        if count > parts[at][kind] { return none }
      }

      rest = try best[at - first]
      (rest.0 + cents, rest.1 + 1)
    })

    best.push(costs.min())
  }

  best[parts.size - 1]
}

// The same, with only so many of some cartons. It tries each carton for each part in turn.
pub fn cheapest_from_shelf(
  games: [Game],
  cartons: [Carton],
  method: Method,
  counts: Map<Text, Size>,
  holds: fn(Carton, [Game]) -> Bool,
) -> (Int, Int)? {
  kinds =
    games.sorted_by(game => game.code).chunks_by(game => game.code).map(run => (run[0], run.size))
  var parts: List<List<Int>> = [[]]
  for (_, copies) in kinds {
    parts = parts.flat_map(part => List.filled_by(copies + 1, count => part + [count]))
  }

  // Every parcel that could be sent: its part, its carton and its price.
  var parcels = List<(Int, Int, Int)>()
  for at in 1..parts.size {
    var contents = List<Game>()
    for kind, count in parts[at] { contents.grow_by(count, kinds[kind].0) }
    for size, carton in cartons {
      if parcel_cents(contents, [carton], method, holds) is some(cents) {
        parcels.push((at, size, cents))
      }
    }
  }

  // For each part, the least that it costs for each list of cartons that it would leave.
  full_shelf = cartons.map(carton => counts.get(carton.code))
  var ways = List.filled(parts.size, Map<List<Int>, (Int, Int)>())
  ways[0][full_shelf.map(count => count else games.size)] = (0, 0)
  for at in 1..parts.size {
    var found = Map<List<Int>, (Int, Int)>()
    for (first, size, cents) in parcels {
      if List.filled_by(kinds.size, kind => parts[first][kind] > parts[at][kind]).has(true) {
        continue
      }

      for before, cost in ways[at - first] {
        if before[size] == 0 { continue }
        var after = copy before
        if full_shelf[size] is not none { after[size] -= 1 }
        total = (cost.0 + cents, cost.1 + 1)
        if found.get(after) is not some(known) or total < known { found[after] = total }
      }
    }

    ways[at] = found
  }

  ways[parts.size - 1].values().min()
}

// Stacking shops

// In a stacking shop, games are flat squares of nearly a carton's width. So they can only go in one
// stack, each is steady on any other, and arithmetic says exactly what a carton holds.
pub fn any_stacking_shop(kinds: Int, is_fragile: Bool, edit rng: random.Rng) -> ShopFile {
  games = List.filled_by(kinds, number => Game {
    code: "G{number}",
    size: square(rng.between(280, 300), rng.between(40, 120)),
    grams: rng.between(300, 3000),
    max_load_grams: if is_fragile { rng.below(5000) } else { 100_000 },
    must_lie_flat: true,
  })

  // The first carton takes any game, so every order can be sent.
  cartons = List.filled_by(5, number => {
    side = if number == 0 { 320 } else { rng.between(305, 330) }
    size = square(side, rng.between(if number == 0 { 140 } else { 70 }, 400))
    Carton {
      code: "C{number}",
      inside: size,
      outside: size,
      padding: 10,
      grams: rng.below(500),
      max_grams: rng.between(4000, 20_000),
      cents: rng.between(20, 60) + size.height / 3,
    }
  })

  rates = List.filled_by(4, number => Rate {
    code: "R{number}",
    max_size: square(400, if number == 3 { 400 } else { rng.between(100, 500) }),
    max_grams: 2000 << number,
    cents: rng.between(150, 300) * (number + 1),
  })

  ShopFile { games, cartons, methods: [Method { code: "M", rates }] }
}

fn square(side: Int, height: Int) -> Extent { Extent { length: side, width: side, height } }

// If any order of stacking crushes nothing, this one does: by weight plus limit, with least on top.
pub fn holds_stack(carton: Carton, games: [Game]) -> Bool {
  var height = 2 * carton.padding, load = 0
  for game in games.sorted_by(each => each.grams + each.max_load_grams) {
    if game.size.length + 2 * carton.padding > carton.inside.length { return false }
    if load > game.max_load_grams { return false }
    height += game.size.height
    load += game.grams
  }

  height <= carton.inside.height
}

// Tiny shops

// The top of the heap at one square millimeter of the floor, and the games that a weight there
// would press on, with a bit for each.
data Column { top: Int = 0, pressed: Int = 0 }

// Lowers each game in turn, in each pose, onto every millimeter of the floor.
fn can_finish(games: [Game], room: Extent, floor: [Column], spare_grams: [Int]) -> Bool {
  if games.is_empty() { return true }
  for index, game in games {
    for (length, width, height) in poses(game) {
      for x in 0..=room.length - length {
        for y in 0..=room.width - width {
          cells = List.filled_by(length * width, n => (x + n / width) * room.width + y + n % width)
          z = cells.map(cell => floor[cell].top).max() else panic("a game has a base")
          held = cells.filter(cell => floor[cell].top == z)
          if z + height > room.height or held.size * 100 < cells.size * 75 { continue }

          var pressed = 0, spare = copy spare_grams, next = copy floor
          for cell in held { pressed |= floor[cell].pressed }
          for step, edit grams in spare { grams -= game.grams * ((pressed >> step) & 1) }
          if spare.any(grams => grams < 0) { continue }

          for cell in cells {
            next[cell] = Column { top: z + height, pressed: pressed | (1 << spare.size) }
          }

          spare.push(game.max_load_grams)
          if can_finish(games[..index] + games[index + 1..], room, next, spare) { return true }
        }
      }
    }
  }

  false
}

fn poses(game: Game) -> List<(Int, Int, Int)> {
  (a, b, c) = (game.size.length, game.size.width, game.size.height)
  var found: List<(Int, Int, Int)> = []
  for pose in [(a, b, c), (b, a, c), (a, c, b), (c, a, b), (b, c, a), (c, b, a)] {
    if pose.2 == c or not game.must_lie_flat { found.push_unique(pose) }
  }

  found
}

// This is only quick enough for a few games, in a carton of a few millimeters.
pub fn holds_somehow(carton: Carton, games: [Game]) -> Bool {
  (inside, sides) = (carton.inside, 2 * carton.padding)
  room = Extent {
    length: inside.length - sides,
    width: inside.width - sides,
    height: inside.height - sides,
  }

  floor = List.filled(room.length * room.width, Column {})
  games.all(game => can_finish([game], room, floor, [])) and can_finish(games, room, floor, [])
}
