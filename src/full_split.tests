import random
import ./made_up { any_shelf }
import ./parcel { cost_of }
import ./samples { sample_order, sample_shop }
import /test/support/bench
import /test/support/optimum
import /test/support/shops { sample_file }

// A slow model, which puts the next game in each group in turn, and in a new one.
fn cheapest_of_all(games: [Game], groups: [List<Game>], edit packer: Packer) -> (Int, Int)? {
  if games.is_empty() {
    var cents = 0
    for group in groups { cents += (try packer.pack(group, Shelf {})).cents() }
    return (cents, groups.size)
  }

  var costs = List<(Int, Int)>()
  for index in 0..=groups.size {
    var next = copy groups
    if index == groups.size { next.push([]) }
    next[index].push(games[0])
    if cheapest_of_all(games[1..], next, edit packer) is some(cost) { costs.push(cost) }
  }

  costs.min()
}

test "it finds the cheapest of all splits, and then the one with fewest parcels" (seed: u32) {
  file = sample_file()
  var rng = random.new(seed)
  range = rng.sample(file.games, each(2, file.games.size))
  games = List.filled_by(rng.between(1, 6), _ => range[rng.below(range.size)])
  var packer = Packer.new(file.cartons, file.methods[rng.below(file.methods.size)], 1 << 40)

  found = cheapest(games, Shelf {}, edit packer, :hurry).map(parcels => cost_of(parcels))
  expect found.map(cost => (cost.cents, cost.parcels)) == cheapest_of_all(games, [], edit packer)
}

test "it weighs up to 12 different games, or more that are copies" {
  file = sample_file()
  (kinds, most) = each((12, 1), (4, 5), (3, 11), (2, 37))
  expect count_groups(file.games[..kinds].map(game => Kind { game, copies: most })) is not none
  expect count_groups(file.games[..kinds].map(game => Kind { game, copies: most + 1 })) is none
}

// What fourteen HARBOR cost by post, if a split is found.
fn cost_of_harbors(steps: Int, when_spent: WhenSpent, to_beat: Cost?) -> Cost? {
  order = sample_order("post HARBOR*14")
  var packer = Packer.new(sample_shop().cartons, order.method, steps)
  cheapest(order.games, Shelf {}, edit packer, when_spent, to_beat).map(plan => cost_of(plan))
}

test "with a plan to beat, it returns only a cheaper one" {
  (lowest, when_spent) = (Cost { cents: 2610, parcels: 3 }, each(WhenSpent.all))
  expect cost_of_harbors(1 << 40, when_spent, lowest) is none
  expect cost_of_harbors(1 << 40, when_spent, Cost { ..lowest, cents: 2611 }) == lowest
}

test "when the budget is spent, it gives up or finishes in a hurry, as it's told" {
  expect cost_of_harbors(0, :give_up, Cost { cents: 2611, parcels: 3 }) is none
  expect cost_of_harbors(0, :give_up, none) is none
  expect cost_of_harbors(0, :hurry, none) is not none
}

test "in a stacking shop, it finds the cheapest split that the shelf can supply" (seed: u32) {
  set_time_limit(120s)
  var rng = random.new(seed)
  (kinds, max_games) = each((1, 30), (2, 14), (6, 7))
  file = optimum.any_stacking_shop(kinds, is_fragile: kinds == 1, edit rng)
  slip = bench.any_slip(file, rng.between(2, max_games), edit rng)
  shelf = any_shelf(file.cartons, 4, edit rng)
  var packer = Packer.new(file.cartons, slip.method, 1 << 40)

  found = cheapest(slip.games, shelf, edit packer, :hurry)
  if found is some(parcels) { expect shelf.supplies(parcels) }
  expect found.map(parcels => (cost_of(parcels).cents, parcels.size))
    == optimum.cheapest_from_shelf(
      slip.games, file.cartons, slip.method, shelf.counts, optimum.holds_stack,
    )
}
