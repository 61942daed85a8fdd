import random
import ./made_up { any_order, any_shelf }
import ./samples { sample_order, sample_shop, shelf_of }
import /test/support/bench

fn cartons_for(words: Str, counts: Str) -> List<Text>? {
  order = sample_order(words)
  var packer = Packer.new(sample_shop().cartons, order.method, 0)
  parcels(order.games, shelf_of(counts), edit packer)
    .map(found => found.map(parcel => Text(parcel.carton.code)))
}

test "each game gets its cheapest carton, unless another game needs it" {
  expect cartons_for("post EMPIRES GLASS-CHESS", "") == ["WIDE", "WIDE"]
  expect cartons_for("post EMPIRES GLASS-CHESS", "WIDE 1") == ["LARGE", "WIDE"]
  expect cartons_for("post EMPIRES GLASS-CHESS", "WIDE 1 LARGE 0") is none
}

test "a chain of games is moved to make room" {
  counts = "SQUARE 0 DOUBLE 0 WIDE 1 CUBE 1 LARGE 1"
  expect cartons_for("post SONGBIRD EMPIRES GLASS-CHESS", counts) == ["CUBE", "LARGE", "WIDE"]
}

test "it fails just when some cartons are too few for the games that need them" (seed: u32) {
  var rng = random.new(seed)
  (cartons, order) = any_order(seed)
  for _ in 0..20 {
    shelf = any_shelf(cartons, order.games.size, edit rng)
    var packer = Packer.new(cartons, order.method, 0)
    found = parcels(order.games, shelf, edit packer)
    expect (found is not none)
      == bench.has_a_carton_each(order.games, cartons, order.method, shelf.counts)
    if found is some(each) {
      expect shelf.supplies(each) and each.size == order.games.size
    }
  }
}
