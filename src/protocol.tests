import random
import ./geometry { Block, Extent }
import ./made_up
import ./planner
import ./samples { sample_order, sample_shop }
import /test/support/bench

test "an order has an entry for each copy" {
  order = sample_order("post CARDS*2 HARBOR\tCARDS\r\n")
  expect order.games.map(game => game.code) == ["CARDS", "CARDS", "HARBOR", "CARDS"]
}

test "a malformed order is refused" {
  words = each(
    "",
    "post",
    "post CARDS*",
    "post CARDS*0",
    "post CARDS*-1",
    "post CARDS*+1",
    "post CARDS*2*2",
    "post *2",
    "post CAFÉ",
    "pöst CARDS",
    "post {"A".repeat(41)}",
    "post CARDS*101 **",
    "post CARDS*99999999999999999999 DUEL*0",
    "post LUDO **",
    "pigeon **",
  )
  expect sample_order(words) fails Refusal.bad_request
}

test "an order may have 100 games, and no more" {
  expect sample_order("post CARDS*99 DUEL").games.size == 100

  items = each(
    "CARDS*101",
    "CARDS*100 DUEL",
    "DUEL CARDS*9223372036854775807",
    "CARDS*99999999999999999999",
  )
  expect sample_order("post {items}") fails Refusal.too_many_games
}

test "codes are matched exactly" {
  expect sample_order("post cards") fails Refusal.unknown_game("cards")
}

test "only a datagram that begins with a verb and a reference is a request" {
  expect read_request("pack #1042 post CARDS*2\n")?.reference == "#1042"
  expect read_request(
    each("", "pack", "pack \0", "packs 1 post CARDS", "count", "shelf *", "refused 1 busy")
  ) is none
}

fn placed(code: Str, corner: [Int; 3], sides: [Int; 3]) -> Placement {
  game = sample_shop().game(code) else panic("that's in the sample shop")
  size = Extent { length: sides[0], width: sides[1], height: sides[2] }
  Placement { game, block: Block { x: corner[0], y: corner[1], z: corner[2], size } }
}

test "a reply gives each parcel's price, and each game's pose, place and supports" {
  (cartons, rates) = (sample_shop().cartons, sample_order("post CARDS").method.rates)
  bridge = Parcel {
    carton: cartons[1],
    rate: rates[0],
    placements: [
      placed("CARDS", [15, 15, 15], [96, 122, 22]),
      placed("CARDS", [111, 15, 15], [96, 122, 22]),
      placed("DICE-TIN", [40, 20, 37], [100, 100, 45]),
    ],
  }

  on_edge = Parcel {
    carton: cartons[7],
    rate: rates[1],
    placements: [placed("HARBOR", [20, 20, 20], [296, 72, 296])],
  }

  expect plan_reply("#9", [bridge, on_edge]) == """
    ok #9 parcels 2 cents 1325
    parcel 1 carton SMALL rate small grams 630 cents 455
    place 1 CARDS flat at 15,15,15 size 96x122x22 on floor
    place 2 CARDS flat at 111,15,15 size 96x122x22 on floor
    place 3 DICE-TIN flat at 40,20,37 size 100x100x45 on 1,2
    parcel 2 carton CUBE rate medium grams 2060 cents 870
    place 1 HARBOR standing at 20,20,20 size 296x72x296 on floor

    """
}

// The budget is small, or nothing, so that the search's hurried ways are tried too.
test "in a made-up shop, the reply to an order of any size keeps every rule" (seed: u32) {
  var rng = random.new(seed)
  file = made_up.any_shop(edit rng)
  for count in [rng.between(1, 10), rng.between(11, max_order_size)] {
    slip = bench.any_slip(file, count, edit rng)
    request = read_request(slip.request()) else panic("that's a request")
    steps = [0, 2_000, 300_000][rng.below(3)]
    reply = plan_reply(
      request.reference,
      planner.plan(file.cartons, request.order(Shop.new(file)), steps),
    ) catch planner.NoCarton(e) {
      refusal_reply(request.reference, :no_carton(e.game.code))
    }

    expect bench.check(file, slip, reply) succeeds
  }
}

fn tally_of(words: Str) -> Tally {
  (read_request("count 1 {words}") else panic("that's a request")).tally()
}

test "a count is from 0 to 100000, and a delivery has a plus sign" {
  expect tally_of("CUBE 0") == Tally { carton: "CUBE", number: 0, is_delivery: false }
  expect tally_of("CUBE +100000") == Tally { carton: "CUBE", number: 100_000, is_delivery: true }

  words = each(
    "",
    "CUBE",
    "CUBE -1",
    "CUBE -0",
    "CUBE +",
    "CUBE ++1",
    "CUBE +-1",
    "CUBE 1.0",
    "CUBE 100001",
    "CUBE +100001",
    "CUBE 99999999999999999999",
    "CUBE 1 1",
    "CUBE*2 1",
  )
  expect tally_of(words) fails Refusal.bad_request
}
