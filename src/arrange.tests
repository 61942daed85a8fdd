import random
import ./budget { unlimited_steps }
import ./inspection
import ./parcel { Parcel }
import ./shop { Order }
import /test/support/optimum
import /test/support/shops { method_for }

// A carton whose padding leaves this much room.
fn with_room(length: Int, width: Int, height: Int) -> Carton {
  inside = Extent { length: length + 10, width: width + 10, height: height + 10 }
  Carton { code: "C", inside, outside: inside, padding: 5, grams: 0, max_grams: 100_000, cents: 1 }
}

// A game that weighs 100 grams.
fn game(length: Int, width: Int, height: Int, bears: Int = 10_000, is_flat: Bool = true) -> Game {
  size = Extent { length, width, height }
  Game { code: "{size}", size, grams: 100, max_load_grams: bears, must_lie_flat: is_flat }
}

// Whatever is found has to pass the inspection.
fn arranged(games: [Game], carton: Carton) -> List<Placement>? {
  steps = if games.size <= max_games_tried_in_full { unlimited_steps } else { 100_000 * games.size }
  var budget = Budget { steps }
  placements = try arrange(games, carton, edit budget)

  order = Order { method: method_for(carton), games }
  parcel = Parcel { carton, rate: order.method.rates[0], placements }
  expect inspection.passes([carton], order, [parcel])
  placements
}

fn fits(games: [Game], carton: Carton) -> Bool { arranged(games, carton) is not none }

test "a game stands on edge only if it may" {
  expect fits([game(30, 20, 10, is_flat: false)], with_room(10, 30, 20))
  expect not fits([game(30, 20, 10)], with_room(10, 30, 20))
  expect fits([game(30, 20, 10)], with_room(20, 30, 10))
}

test "a fragile game goes on top" {
  (fragile, sturdy) = (game(30, 30, 20, bears: 99), game(30, 30, 10, bears: 100))
  expect arranged([fragile, sturdy], with_room(30, 30, 30))?.map(each => each.game)
    == [sturdy, fragile]
  expect not fits([fragile, fragile], with_room(30, 30, 40))
}

test "the bottom of a stack carries all of it" {
  expect fits(List.filled(3, game(30, 30, 10, bears: 200)), with_room(30, 30, 30))
  expect not fits(List.filled(3, game(30, 30, 10, bears: 199)), with_room(30, 30, 30))
}

test "a game can bridge two others, but can't balance on one" {
  (board, pillar) = (game(40, 20, 10, bears: 0), game(15, 20, 10))
  expect fits([board, pillar, pillar], with_room(40, 20, 20))
  expect not fits([board, pillar], with_room(40, 20, 20))
}

test "games may overhang on both sides, by just a quarter of their base" {
  (base, upper) = (game(60, 40, 10), game(40, 40, 10, bears: 0))
  expect fits([base, upper, upper], with_room(80, 40, 20))
  expect not fits([game(59, 40, 10), upper, upper], with_room(80, 40, 20))
}

test "three or four tiny games fit whenever a model that tries every millimeter says so" (
  seed: u32,
) {
  set_time_limit(120s)
  var rng = random.new(seed)
  for _ in 0..20 {
    carton = with_room(rng.between(4, 8), rng.between(3, 5), rng.between(2, 3))
    games = List.filled_by(rng.between(3, 4), _ => {
      (length, width, height) = (rng.between(2, 6), rng.between(2, 4), rng.between(1, 2))
      game(length, width, height, bears: 100 * rng.below(4), is_flat: rng.chance(0.5))
    })

    expect fits(games, carton) == optimum.holds_somehow(carton, games)
  }
}

test "four games are turned to go around each other" {
  expect fits(List.filled(4, game(30, 20, 10)), with_room(50, 50, 10))
}

test "many copies are turned together to fill a carton exactly" {
  expect fits(List.filled(60, game(30, 20, 10, is_flat: false)), with_room(50, 80, 90))
  expect fits(List.filled(100, game(30, 20, 10)), with_room(100, 150, 40))
}

test "in a large group too, fragile games end up on top" {
  games = List.filled(4, game(30, 30, 20, bears: 0)) + List.filled(8, game(30, 30, 10, bears: 200))
  expect fits(games, with_room(60, 60, 40))
}

test "no search is spent on two games that can't share the carton" {
  (large, small) = (game(30, 27, 24, is_flat: false), game(6, 5, 4, is_flat: false))
  var budget = Budget { steps: 1_000_000 }
  expect arrange([large, large, small, small], with_room(47, 47, 47), edit budget) is none
  expect arrange([large, large] + List.filled(5, small), with_room(47, 47, 47), edit budget) is none
  expect budget.steps == 1_000_000
  expect fits(
    [large, large, small, small],
    each(with_room(48, 47, 47), with_room(47, 48, 47), with_room(47, 47, 48)),
  )
}

type Side = Int where 1 <= it <= 40

// Cuts a block in two, across a random edge that's long enough.
fn cut(block: Game, edit rng: random.Rng) -> (Game, Game)? {
  Extent { length, width, height } = block.size
  var one = [length, width, height], other = [length, width, height]
  edge = rng.below(3)
  if one[edge] < 2 { return none }
  one[edge] = rng.between(1, one[edge] - 1)
  other[edge] -= one[edge]
  (game(one[0], one[1], one[2]), game(other[0], other[1], other[2]))
}

test "a carton's room that was cut in four is put together again" (
  a: Side,
  b: Side,
  c: Side,
  seed: u32,
) {
  var games: List<Game> = [game(a, b, c)], rng = random.new(seed)
  for _ in 1..max_games_tried_in_full {
    at = rng.below(games.size)
    (one, other) = cut(games[at], edit rng) else continue
    games[at] = one
    games.push(other)
  }

  for edit each in games { each.must_lie_flat = rng.chance(0.5) }
  rng.shuffle(edit games)
  expect fits(games, with_room(a, b, c))
}
