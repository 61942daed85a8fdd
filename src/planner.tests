import random
import ./geometry { Extent }
import ./made_up { any_jammed_pile, any_order, any_pile, any_shelf }
import ./samples { many_cartons, sample_order, sample_shop, shelf_of }
import /test/support/bench
import /test/support/optimum
import /test/support/shops { method_for }

fn from_shelf(
  cartons: [Carton],
  order: Order,
  shelf: Shelf,
  steps: Int = usual_steps,
) -> List<Parcel> {
  plan_from_shelf(cartons, order, plan(cartons, order, steps), shelf, steps)
}

// A plan's cents and its number of parcels, or none for a refusal. With no counts on the shelf,
// it's the usual plan's.
fn cost(
  cartons: [Carton],
  order: Order,
  steps: Int = usual_steps,
  shelf: Shelf = Shelf {},
) -> (Int, Int)? {
  parcels = from_shelf(cartons, order, shelf, steps) catch _ { return none }
  (parcels.sum(parcel => parcel.carton.cents + parcel.rate.cents), parcels.size)
}

// These check the usual plans of particular orders, mostly from the sample shop.

// Each parcel's carton and rate, for an order from the sample shop.
fn choice(words: Str) -> Text {
  parcels = plan(sample_shop().cartons, sample_order(words))
  parcels.map(parcel => "{parcel.carton.code}/{parcel.rate.code}").sorted().join(" ")
}

test "a game goes in the carton that's cheapest with its postage" {
  expect choice("post CARDS") == "MAILER/small"
  expect choice("courier TYCOON") == "WIDE/5kg"

  expect choice("post TOWER") == "SMALL/small"
  expect choice("locker DICE-TIN") == "SMALL/B"
}

test "the padding takes up room" {
  // This game would fit in MAILER if that had no padding.
  expect choice("post SPIES") == "SMALL/small"
}

test "a heavier parcel pays a higher rate" {
  expect choice("post HARBOR") == "SQUARE/small"
  expect choice("post SONGBIRD") == "SQUARE/medium"
}

test "games share a carton" {
  expect choice("post CARDS*2") == "MAILER/small"
  expect choice("locker HARBOR RAILWAYS") == "DOUBLE/B"
  expect choice("courier EMPIRES DUNGEON") == "LARGE/15kg"
}

test "an order is split when that's cheaper" {
  // Both fit in BOARD, but the courier charges for that as a bulky parcel.
  expect choice("courier PLAYMAT HARBOR") == "LONG/5kg SQUARE/5kg"

  // Together they'd weigh over 10 kg, and the smallest is cheaper to post by itself.
  expect choice("post EMPIRES*2 MOSAIC") == "LARGE/medium SQUARE/small"
}

test "an order is split when it has to be" {
  // Nothing may go on the chess set, and no carton has room for two side by side.
  expect choice("post GLASS-CHESS*2") == "WIDE/medium WIDE/medium"
}

test "a game that fits no locker is refused, though a courier takes it" {
  expect choice("locker PLAYMAT") fails NoCarton { .. }
  expect choice("courier PLAYMAT") == "LONG/5kg"
}

test "five or six games aren't split when one carton holds them for less" {
  set_time_limit(120s)
  (words, cents) = each(
    ("post DUEL MOSAIC*2 SONGBIRD TOWER TYCOON", 935),
    ("courier DUEL EMPIRES HARBOR RAILWAYS TYCOON*2", 1130),
    ("locker MOSAIC*2 SONGBIRD SPIES TYCOON", 739),
  )
  expect cost(sample_shop().cartons, sample_order(words)) == (cents, 1)
}

test "games that only just share a carton get a longer search, if the budget allows" {
  set_time_limit(120s)
  (words, cents) = each(
    ("courier DUEL MOSAIC*2 SONGBIRD TYCOON", 1130),
    ("locker DUEL*2 DUNGEON HARBOR MOSAIC RAILWAYS TOWER", 739),
    ("post CARDS DUEL*2 DUNGEON RAILWAYS*2 SPIES*3 TOWER", 1435),
  )
  expect cost(sample_shop().cartons, sample_order(words)) == (cents, 1)
}

test "many copies are divided as well as a packer could divide them by hand" {
  set_time_limit(120s)
  (words, cents, parcels) = each(
    ("post HARBOR*14", 2610, 3),
    ("post HARBOR*20", 3480, 4),
    ("post RAILWAYS*11", 2305, 2),
    ("post EMPIRES*4 HARBOR*6 TYCOON*4", 3305, 3),
  )
  expect cost(sample_shop().cartons, sample_order(words)) == (cents, parcels)
}

test "an order with too many copies to weigh at once is weighed a few parcels at a time" {
  set_time_limit(120s)
  order = sample_order("courier DUNGEON*5 HARBOR*5 SONGBIRD*11 TYCOON*5")
  expect not full_split.can_weigh(order.games)
  expect cost(sample_shop().cartons, order, 30_000_000) == (7845, 7)
}

test "ten games aren't sent in a needless parcel, when there are many cartons to try" {
  set_time_limit(120s)
  order = sample_order("courier CARDS*2 DICE-TIN EMPIRES SONGBIRD*3 TOWER TYCOON*2")
  expect cost(many_cartons(), order) == (2000, 2)
}

test "a parcel of a large order costs no more than its games would on their own" {
  set_time_limit(120s)
  order = sample_order("locker CARDS DICE-TIN*7 HARBOR*3 SPIES*2 TOWER TYCOON*4")
  for parcel in plan(many_cartons(), order) {
    (cents, _) =
      cost(many_cartons(), Order { ..order, games: parcel.games() }) else panic("it was sent")
    expect parcel.cents() <= cents
  }
}

test "of two cartons that cost the same, the smaller is chosen" {
  mailer = sample_shop().cartons[0]
  roomy = Carton { ..sample_shop().cartons[1], cents: mailer.cents }
  cartons = each([mailer, roomy], [roomy, mailer])
  expect plan(cartons, sample_order("post CARDS")).map(parcel => parcel.carton) == [mailer]
}

test "in a large order too, the smaller of two cartons that cost the same is chosen" {
  set_time_limit(120s)
  cartons = sample_shop().cartons.reversed().map(carton => Carton { ..carton, cents: 100 })
  expect plan(cartons, sample_order("locker HARBOR*11")).map(parcel => parcel.carton.code).sorted()
    == ["CUBE", "LARGE"]
}

fn box(length: Int, width: Int, height: Int) -> Extent { Extent { length, width, height } }

test "four games that only just fit in the cheaper carton go in it" {
  games = [
    (box(345, 335, 85), 3515, 2000),
    (box(294, 267, 79), 1945, 500),
    (box(147, 106, 63), 267, 2000),
    (box(129, 91, 82), 190, 8000),
  ].map(((size, grams, max_load_grams)) => {
    Game { code: "{size}", size, grams, max_load_grams, must_lie_flat: false }
  })

  large = sample_shop().cartons.first_where(each => each.code == "LARGE") else panic("it's stocked")
  snug = Carton {
    ..large,
    code: "SNUG",
    inside: box(422, 388, 315),
    outside: box(430, 396, 323),
    padding: 10,
    cents: 187,
  }

  order = Order { ..sample_order("post CARDS"), games }
  expect plan([large, snug], order).map(parcel => parcel.carton) == [snug]
}

// These check what holds of every usual plan, for drawn orders in made-up shops.

const few_steps = 200_000

// Packs a parcel by its list, with no help from the code's geometry.
fn follow_by_hand(parcel: Parcel) {
  (inside, padding) = (parcel.carton.inside, parcel.carton.padding)
  var taken = Map<(Int, Int, Int), Int>(), beneath = List<Set<Int>>(), loads = List<Int>()
  for step, placement in parcel.placements {
    (game, block, size) = (placement.game, placement.block, placement.block.size)
    expect [size.length, size.width, size.height].sorted()
      == [game.size.length, game.size.width, game.size.height].sorted()
    expect size.height == game.size.height or not game.must_lie_flat

    var held = 0, under = Set<Int>()
    for x in block.x..block.x + size.length {
      for y in block.y..block.y + size.width {
        for z in block.z..inside.height { expect not taken.has((x, y, z)) }
        for z in block.z..block.z + size.height {
          expect padding <= min(x, min(y, z))
          expect max(x - inside.length, max(y - inside.width, z - inside.height)) < -padding
          taken[(x, y, z)] = step
        }

        if block.z == padding { held += 1 }
        if taken.get((x, y, block.z - 1)) is some(support) {
          held += 1
          under.add(support)
          under.add_all(beneath[support])
        }
      }
    }

    expect held * 100 >= size.length * size.width * 75
    for lower in under {
      loads[lower] += game.grams
      expect loads[lower] <= parcel.placements[lower].game.max_load_grams
    }

    beneath.push(under)
    loads.push(0)
  }
}

test "a packer can follow every plan, and it has just the games that were ordered" (seed: u32) {
  (cartons, order) = any_order(seed)
  parcels = plan(cartons, order, few_steps) catch _ { return }
  for parcel in parcels { follow_by_hand(parcel) }

  packed = parcels.flat_map(parcel => parcel.games())
  expect packed.map(game => game.code).sorted() == order.games.map(game => game.code).sorted()
}

test "a plan is never dearer than sending each game on its own" (seed: u32) {
  (cartons, order) = any_order(seed)
  together = plan(cartons, order, few_steps) catch _ { return }
  apart = order.games.flat_map(game => plan(cartons, Order { ..order, games: [game] }))
  expect together.sum(parcel => parcel.cents()) <= apart.sum(parcel => parcel.cents())
}

test "a plan doesn't depend on the order that its games were listed in" (seed: u32) {
  (cartons, order) = any_order(seed)
  first = plan(cartons, order, few_steps) catch _ { return }
  expect plan(cartons, Order { ..order, games: order.games.reversed() }, few_steps) == first
}

test "no parcel's games would be given a cheaper carton on their own, or a smaller for the price" (
  seed: u32,
) {
  (cartons, order) = any_order(seed)
  steps = each(0, few_steps)
  parcels = plan(cartons, order, steps) catch _ { return }
  for parcel in parcels {
    var packer = Packer.new(cartons, order.method, steps)
    alone = packer.pack(parcel.games(), Shelf {}) else continue
    expect (parcel.cents(), parcel.carton.inside.volume())
      <= (alone.cents(), alone.carton.inside.volume())
  }
}

test "up to four games that can be lined up in a carton are sent in it" (seed: u32) {
  var rng = random.new(seed)
  for count in [2, 3] + List.filled(20, 4) {
    (games, carton) = any_pile(count, edit rng)
    order = Order { method: method_for(carton), games }
    expect plan([carton], order).size == 1
    expect plan([carton], order, steps: 0).size == 1
  }
}

test "up to four games that fit in a carton in any way are sent in it" (seed: u32) {
  set_time_limit(120s)
  var rng = random.new(seed)
  for count in [2, 3, 3, 3] + List.filled(16, 4) {
    (drawn, carton) = any_jammed_pile(count, edit rng)
    games = drawn.map(game => Game { ..game, must_lie_flat: rng.chance(0.5) })
    expect plan([carton], Order { method: method_for(carton), games }).size == 1
  }
}

// These compare a usual plan with the optimum, which a model works out with none of the server's
// code.

// Past four games, the search needn't find the one order of stacking that crushes nothing.
test "in a stacking shop, a small order gets the optimum, whenever its budget runs out" (
  seed: u32,
) {
  set_time_limit(120s)
  var rng = random.new(seed)
  for count in 1..=max_games_split_in_full {
    file = optimum.any_stacking_shop(kinds: 6, is_fragile: count <= 4, edit rng)
    slip = bench.any_slip(file, count, edit rng)
    lowest = optimum.cheapest(slip.games, file.cartons, slip.method, optimum.holds_stack)
    for steps in [usual_steps, rng.below(2_000_000), 0] {
      expect cost(file.cartons, Order { method: slip.method, games: slip.games }, steps) == lowest
    }
  }
}

test "in a stacking shop, many copies of a few games get the optimum" (seed: u32) {
  set_time_limit(120s)
  var rng = random.new(seed)
  (kinds, max_copies) = each((1, 100), (2, 24), (3, 8))
  file = optimum.any_stacking_shop(kinds, is_fragile: kinds == 1, edit rng)
  games = file.games.flat_map(game => List.filled(rng.between(4, max_copies), game))
  expect cost(file.cartons, Order { method: file.methods[0], games }, 20_000_000)
    == optimum.cheapest(games, file.cartons, file.methods[0], optimum.holds_stack)
}

test "in a made-up shop, an order of up to four games gets the optimum" {
  set_time_limit(120s)
  for seed in 0..200 {
    (cartons, drawn) = any_order(u32(seed))
    order = Order { ..drawn, games: drawn.games.first_items(4) }
    expect cost(cartons, order)
      == optimum.cheapest(order.games, cartons, order.method, optimum.holds_somehow)
  }
}

// The rest are planned from a shelf that has counts.

// The price and the cartons, for an order from the sample shop.
fn choice_from(counts: Str, words: Str) -> Text {
  parcels = from_shelf(
    sample_shop().cartons,
    sample_order(words),
    shelf_of(counts),
  ) catch OutOfCartons(e) {
    return "out of {e.carton.code}"
  }

  "{cost_of(parcels).cents} {parcels.map(parcel => parcel.carton.code).sorted().join(" ")}"
}

test "an order goes in other cartons, or is split another way, when a carton is short" {
  set_time_limit(120s)
  (counts, words, expected) = each(
    ("SQUARE 1", "post HARBOR", "475 SQUARE"),
    ("SQUARE 0", "post HARBOR", "800 DOUBLE"),
    ("SQUARE 1 CUBE 1", "post HARBOR*10", "1805 CUBE LARGE"),
    ("SQUARE 1 CUBE 1", "post HARBOR*20", "3605 DOUBLE LARGE LARGE LARGE"),
    ("WIDE 1", "post EMPIRES GLASS-CHESS", "1780 LARGE WIDE"),
    ("BOARD 1", "courier CROKINOLE*2", "out of BOARD"),
  )
  expect choice_from(counts, words) == expected
}

test "three or four games share a carton that only holds them off its corners" {
  only_wide = "MAILER 0 SMALL 0 FLAT 0 SQUARE 0 DOUBLE 0 LONG 0 WIDE 1 CUBE 0 LARGE 0 BOARD 0"
  (counts, words, expected) = each(
    (only_wide, "post DUEL RAILWAYS SPIES", "845 WIDE"),
    (only_wide, "post HARBOR MEADOWS SPIES", "845 WIDE"),
    ("", "locker RAILWAYS SONGBIRD TOWER TYCOON", "739 LARGE"),
  )
  expect choice_from(counts, words) == expected
}

test "a large order isn't refused when only some of its games need the scarce carton" {
  set_time_limit(120s)
  counted = "SQUARE 1 LONG 0 WIDE 0 CUBE 20 BOARD 0"
  all_counted = "{counted} MAILER 10 SMALL 10 FLAT 10 DOUBLE 10"
  (counts, words, most) = each(
    ("WIDE 0 LARGE 3", "locker DUEL*14 MOSAIC*7 RAILWAYS*13 TYCOON*6", 4613),
    ("{counted} LARGE 3", "locker DUEL*14 MOSAIC*7 RAILWAYS*13 TYCOON*6", 4613),
    ("{all_counted} LARGE 2", "locker MOSAIC*9 RAILWAYS*4 SONGBIRD*7 TYCOON*5", 3500),
    ("{all_counted} LARGE 12", "post HARBOR*50 TYCOON*50", 16_045),
  )
  found = cost(sample_shop().cartons, sample_order(words), shelf: shelf_of(counts))
  expect found is some((cents, _)) and cents <= most
}

test "a refusal names the first carton in the shop file that the usual plan is short of" {
  // LONG is named, though it's for want of a BOARD that there's no other plan.
  expect choice_from("BOARD 0 LONG 0 MAILER 0", "courier CROKINOLE PLAYMAT*2") == "out of LONG"
}

test "a plan from any shelf keeps every rule, and is only refused without a carton each" (
  seed: u32,
) {
  set_time_limit(120s)
  var rng = random.new(seed)
  (cartons, order) = any_order(seed)
  steps = each(0, few_steps)
  usual = plan(cartons, order, steps) catch _ { return }
  shelf = any_shelf(cartons, order.games.size, edit rng)
  parcels = plan_from_shelf(cartons, order, usual, shelf, steps) catch _ {
    expect not bench.has_a_carton_each(order.games, cartons, order.method, shelf.counts)
    return
  }

  for parcel in parcels { follow_by_hand(parcel) }
  for code, left in shelf.counts {
    expect parcels.count(parcel => parcel.carton.code == code) <= left
  }

  if shelf.supplies(usual) { expect parcels == usual }

  // Nothing else matters: not the order of the games or the counts, nor a count that's ample.
  var other = Shelf { counts: Map.of_pairs([("GONE", Size(0))]) }
  for carton in reverse cartons {
    other.counts[carton.code] = shelf.counts.get(carton.code) else order.games.size
  }

  expect from_shelf(cartons, Order { ..order, games: order.games.reversed() }, other, steps)
    == parcels
}

test "cartons that have run out cost no more than leaving them out of the shop file" (seed: u32) {
  var rng = random.new(seed)
  (cartons, order) = any_order(seed)
  usual = plan(cartons, order, few_steps) catch _ { return }
  gone = usual[rng.below(usual.size)].carton
  (cents, _) = cost(cartons.filter(carton => carton != gone), order, few_steps) else return
  expect cost_of(plan_from_shelf(cartons, order, usual, shelf_of("{gone.code} 0"), few_steps)).cents
    <= cents
}

test "in a made-up shop, an order of up to four games gets the optimum within the counts" {
  set_time_limit(120s)
  for seed in 0..200 {
    var rng = random.new(seed)
    (cartons, drawn) = any_order(u32(seed))
    order = Order { ..drawn, games: drawn.games.first_items(4) }
    shelf = any_shelf(cartons, 2, edit rng)
    lowest = optimum.cheapest_from_shelf(
      order.games, cartons, order.method, shelf.counts, optimum.holds_somehow,
    )
    expect cost(cartons, order, steps: 0, shelf) == lowest
  }
}

test "in a stacking shop, a small order gets the optimum within the counts" (seed: u32) {
  set_time_limit(120s)
  var rng = random.new(seed)
  count = each(2, 4, 7, 10)
  file = optimum.any_stacking_shop(kinds: 4, is_fragile: count <= 4, edit rng)
  slip = bench.any_slip(file, count, edit rng)
  shelf = any_shelf(file.cartons, 3, edit rng)
  expect cost(file.cartons, Order { method: slip.method, games: slip.games }, usual_steps, shelf)
    == optimum.cheapest_from_shelf(
      slip.games, file.cartons, slip.method, shelf.counts, optimum.holds_stack,
    )
}

test "of two cartons that cost the same, the smaller is chosen while there's one left" {
  cartons = sample_shop().cartons.map(carton => Carton { ..carton, cents: 100, max_grams: 2400 })
  parcels = from_shelf(cartons, sample_order("locker HARBOR*2"), shelf_of("SQUARE 1"))
  expect parcels.map(parcel => parcel.carton.code).sorted() == ["DOUBLE", "SQUARE"]
}

test "an order is packed tightly, at any price, if that's all that the shelf allows" {
  set_time_limit(120s)

  // At the best price for each, the first cartons would go out half full.
  expect choice_from(
    "MAILER 0 SMALL 0 FLAT 0 SQUARE 0 DOUBLE 0 WIDE 0 CUBE 0 LARGE 3",
    "post HARBOR*21",
  ) == "4305 LARGE LARGE LARGE"
}

test "one carton short, an order costs no more than moving its emptiest parcel's games" (
  seed: u32,
) {
  set_time_limit(120s)
  (cartons, order) = any_order(seed)
  usual = plan(cartons, order, few_steps) catch _ { return }
  moved = usual.sorted_by(parcel => -parcel.volume())[usual.size - 1]
  others = cartons.filter(carton => carton != moved.carton)
  if moved.placements.size > 4 { return }
  instead = plan(others, Order { ..order, games: moved.games() }) catch _ { return }

  // The shelf has those cartons and no others.
  var shelf = Shelf {}
  for carton in cartons {
    shelf.counts[carton.code] = cartons_used(carton.code, usual + instead)
  }

  shelf.counts[moved.carton.code] -= 1
  expect cost_of(plan_from_shelf(cartons, order, usual, shelf, few_steps)).cents
    <= cost_of(usual + instead).cents - moved.cents()
}

fn copies_of_some(codes: [Text], edit rng: random.Rng) -> Text {
  rng.sample(codes, rng.between(1, 3)).map(code => "{code}*{rng.between(2, 15)}").join(" ")
}

// Some games that only the largest cartons can send, and some that CUBE can.
fn any_mixed_order(edit rng: random.Rng) -> (Order, Order, Order) {
  method = ["locker", "post", "courier"][rng.below(3)]
  long = copies_of_some(["TYCOON", "TYCOON", "TYCOON", "EMPIRES", "DUNGEON"], edit rng)
  square = copies_of_some(["HARBOR", "RAILWAYS", "SONGBIRD", "MOSAIC", "DUEL", "CARDS"], edit rng)
  (
    sample_order("{method} {long} {square}"),
    sample_order("{method} {long}"),
    sample_order("{method} {square}"),
  )
}

test "an order is accepted if its games that no plentiful carton can send would be" (seed: u32) {
  set_time_limit(120s)
  var rng = random.new(seed)
  cartons = sample_shop().cartons
  for _ in 0..4 {
    (order, _, _) = any_mixed_order(edit rng)
    count = order.games.size

    // Many counts are close to the order's size, where a carton becomes plentiful.
    var shelf = shelf_of("WIDE {rng.below(3)} LARGE {rng.below(count / 3 + 1)} BOARD 0")
    for code in ["MAILER", "SMALL", "SQUARE", "DOUBLE", "CUBE"] {
      if rng.chance(0.8) {
        shelf.counts[code] = max(count - rng.below(2) * rng.below(20), 0)
      }
    }

    plentiful = cartons.filter(carton => (shelf.counts.get(carton.code) else count) >= count)
    needy = order.games.filter(
      game => not bench.has_a_carton_each([game], plentiful, order.method, Map())
    )
    if cost(cartons, Order { ..order, games: needy }, few_steps, shelf) is not none {
      expect cost(cartons, order, few_steps, shelf) is not none
    }
  }
}

test "an order is accepted if every carton is counted, and there are enough for it as two orders" (
  seed: u32,
) {
  set_time_limit(120s)
  var rng = random.new(seed)
  cartons = sample_shop().cartons
  for _ in 0..4 {
    (order, long, square) = any_mixed_order(edit rng)
    apart = from_shelf(cartons, long, shelf_of("WIDE 0 BOARD 0"), few_steps)
      + from_shelf(cartons, square, shelf_of("WIDE 0 LARGE 0 BOARD 0"), few_steps)

    // There's one to spare of each carton that those use.
    var shelf = Shelf {}
    for carton in cartons {
      used = cartons_used(carton.code, apart)
      shelf.counts[carton.code] = used + min(used, 1)
    }

    expect cost(cartons, order, few_steps, shelf) is not none
  }
}

test "a budget that's small already isn't divided among an order's parts" {
  shelf = shelf_of("MAILER 0 SMALL 0 FLAT 0 SQUARE 0 DOUBLE 2 LONG 0 WIDE 0 CUBE 5 LARGE 4 BOARD 0")
  order = sample_order("post TYCOON*20 CARDS*7 RAILWAYS*7 HARBOR*11")
  expect cost(sample_shop().cartons, order, few_steps, shelf) is not none
}
