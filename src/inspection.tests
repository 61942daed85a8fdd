import ./geometry { Extent }
import ./shop { Method, Rate }

fn cube(side: Int) -> Extent { Extent { length: side, width: side, height: side } }

// Games go from 10 to 110 in each direction.
const carton = Carton {
  code: "C",
  inside: cube(120),
  outside: cube(130),
  padding: 10,
  grams: 50,
  max_grams: 1000,
  cents: 1,
}

const rate = Rate { code: "R", max_size: cube(130), max_grams: 1000, cents: 1 }

// A flat game of 40x40x10, which weighs 100 grams.
fn at(x: Int, y: Int, z: Int, max_load_grams: Int = 1000) -> Placement {
  size = Extent { length: 40, width: 40, height: 10 }
  game = Game { code: "G", size, grams: 100, max_load_grams, must_lie_flat: true }
  Placement { game, block: Block { x, y, z, size } }
}

fn order_of(placements: [Placement]) -> Order {
  Order { method: Method { code: "M", rates: [rate] }, games: placements.map(each => each.game) }
}

fn packed(placements: [Placement]) -> Parcel { Parcel { carton, rate, placements } }

fn is_accepted(placements: [Placement]) -> Bool {
  passes([carton], order_of(placements), [packed(placements)])
}

test "a game may touch the padding, but not dent it" {
  expect is_accepted([at(10, 10, 10), at(70, 70, 10)])
  expect not is_accepted([each(at(9, 10, 10), at(10, 9, 10), at(71, 10, 10), at(10, 71, 10))])
  expect is_inside_padding(at(10, 10, 100).block, carton)
  expect not is_inside_padding(at(10, 10, each(9, 101)).block, carton)
}

test "games may touch, but not overlap" {
  expect is_accepted([at(10, 10, 10), at(50, 10, 10), at(10, 50, 10)])
  expect not is_accepted([at(10, 10, 10), at(49, 49, 10)])
}

test "a game's supports come first, and hold up three quarters of it" {
  expect is_accepted([at(10, 10, 10), at(20, 10, 20)])
  expect not is_accepted([at(20, 10, 20), at(10, 10, 10)])
  expect not is_accepted([at(10, 10, 10), at(21, 10, 20)])
  expect not is_accepted([at(10, 10, 10), at(10, 10, 21)])

  // The last game would have to be slid in under the overhang.
  expect not is_accepted([at(10, 10, 10), at(20, 10, 20), at(50, 10, 10)])
}

test "a game carries all that's stacked above it" {
  expect is_accepted([at(10, 10, 10, 200), at(10, 10, 20, 100), at(10, 10, 30, 0)])
  expect not is_accepted([at(10, 10, 10, 199), at(10, 10, 20), at(10, 10, 30)])
  expect is_accepted([at(10, 10, 10, 0), at(50, 10, 10), at(50, 10, 20)])
}

test "each end of a bridge carries all of it" {
  expect is_accepted([at(10, 10, 10, 100), at(50, 10, 10, 100), at(11, 10, 20)])
  expect not is_accepted([at(10, 10, 10, 100), at(50, 10, 10, 99), at(11, 10, 20)])
}

test "a game keeps its shape, and stands only if it may" {
  var standing = at(10, 10, 10)
  standing.block.size = Extent { length: 40, width: 10, height: 40 }
  expect not is_accepted([standing])

  standing.game.must_lie_flat = false
  expect is_accepted([standing])

  standing.block.size.width = 9
  expect not is_accepted([standing])
}

test "a game can't be left out, packed twice or swapped for another" {
  (a, b) = (at(10, 10, 10, 1), at(50, 10, 10, 2))
  expect passes([carton], order_of([a, b]), [packed([b]), packed([a])])
  expect not passes([carton], order_of([a, b]), [packed([a])])
  expect not passes([carton], order_of([a, b]), [packed([a]), packed([a])])
  expect not passes([carton], order_of([a, b]), [packed([a, b]), packed([a])])
  expect not passes([carton], order_of([a]), [packed([a, b])])
  expect not passes([carton], order_of([a]), [packed([a]), packed([])])
}

test "a parcel needs a stocked carton, and a rate of the order's method that takes it" {
  good = packed([at(10, 10, 10)])
  var order = order_of(good.placements)
  expect not passes([], order, [good])
  expect not passes([carton], order, [Parcel { ..good, rate: Rate { ..rate, cents: 0 } }])

  weak = Carton { ..carton, max_grams: 149 }
  expect not passes([weak], order, [Parcel { ..good, carton: weak }])

  other = each(Rate { ..rate, max_grams: 149 }, Rate { ..rate, max_size: cube(129) })
  order.method.rates.push(other)
  expect not passes([carton], order, [Parcel { ..good, rate: other }])
}

test "a parcel may not go by a dearer rate than it has to" {
  good = packed([at(10, 10, 10)])
  var order = order_of(good.placements)
  order.method.rates.push(Rate { ..rate, code: "same" })
  order.method.rates.push(Rate { ..rate, cents: 0, max_grams: 149 })
  order.method.rates.push(Rate { ..rate, cents: 0, max_size: cube(129) })
  expect passes([carton], order, [good])

  order.method.rates.push(Rate { ..rate, cents: 0, max_grams: 150 })
  expect not passes([carton], order, [good])
}
