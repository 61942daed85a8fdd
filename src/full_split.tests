import json
import random
import ./parcel { cost_of }
import ./samples { shop_json }
import ./shop { ShopFile }

// A slow model, which puts the next game in each group in turn, and in a new one.
fn cheapest_of_all(games: [Game], groups: [List<Game>], edit packer: Packer) -> (Int, Int)? {
  if games.is_empty() {
    var cents = 0
    for group in groups { cents += (try packer.pack(group)).cents() }
    return (cents, groups.size)
  }

  var costs = List<(Int, Int)>()
  for index in 0..=groups.size {
    var next = copy groups
    if index == groups.size { next.push([]) }
    next[index].push(games[0])
    if cheapest_of_all(games[1..], next, edit packer) is some(cost) { costs.push(cost) }
  }

  costs.min()
}

test "it finds the cheapest of all splits, and then the one with fewest parcels" (seed: u32) {
  file = json.decode<ShopFile>(shop_json)
  var rng = random.new(seed)
  games = List.filled_by(rng.between(1, 6), _ => file.games[rng.below(file.games.size)])
  var packer = Packer.new(file.cartons, file.methods[rng.below(file.methods.size)], 1 << 40)

  found = cheapest(games, edit packer).map(parcels => cost_of(parcels))
  expect found.map(cost => (cost.cents, cost.parcels)) == cheapest_of_all(games, [], edit packer)
}
