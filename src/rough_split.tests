import ./packer { largest_first }
import ./samples { sample_order, sample_shop, shelf_of }

// The cost of a rough split, and then of a full one if the order is small enough.
fn costs(words: Str, steps: Int = 5_000_000) -> (Cost, Cost?) {
  order = sample_order(words)
  games = largest_first(order.games)
  var packer = Packer.new(sample_shop().cartons, order.method, steps)
  var thorough = Packer.new(sample_shop().cartons, order.method, 1 << 40)
  full =
    full_split.cheapest(games, Shelf {}, edit thorough, :hurry).map(parcels => cost_of(parcels))
  (cost_of(cheap(games, Shelf {}, edit packer) else panic("it can be sent")), full)
}

test "it matches the full split on everyday orders" {
  (rough, full) = costs(
    each(
      "locker HARBOR*5 SPIES*2 CARDS*2",
      "post EMPIRES*2 MOSAIC*3 DUEL*4",
      "courier DUNGEON*2 PLAYMAT*2 GLASS-CHESS TOWER*4",
    )
  )
  expect full == rough
}

test "a hundred small games share one parcel" {
  // They weigh 11 kg, and take 26 liters, so WIDE is too small.
  expect costs("locker CARDS*100").0 == Cost { cents: 175 + 499, parcels: 1 }
}

test "games that can't share a carton each get their own" {
  expect costs("courier DUNGEON*12").0 == Cost { cents: 12 * (240 + 890), parcels: 12 }
}

test "heavy games are divided to suit the weight bands" {
  // They weigh 24 kg. CUBE takes sixteen lying and four standing, which is just under 20 kg, and
  // WIDE takes the rest at the 10 kg rate.
  expect costs("post TOWER*25").0 == Cost { cents: (175 + 1195) + (150 + 695), parcels: 2 }
}

test "with no budget at all, games still share cartons" {
  // Seven stand on edge in LARGE.
  expect costs("locker HARBOR*20", steps: 0).0 == Cost { cents: 3 * (240 + 499), parcels: 3 }
}

test "cartons are filled whatever the postage, if the best value would use them up too soon" {
  order = sample_order("post HARBOR*21")
  shelf = shelf_of("SQUARE 0 DOUBLE 0 WIDE 0 CUBE 0 LARGE 3")
  var packer = Packer.new(sample_shop().cartons, order.method, 5_000_000)
  expect by_best_value(order.games, :volume, :cents, shelf, edit packer) is none
  expect cheap(order.games, shelf, edit packer)?.size == 3
}
