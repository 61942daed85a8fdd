import ./samples { sample_order, sample_shop }

fn cents_in_like_parts(words: Str, to_beat: Int) -> Int? {
  order = sample_order(words)
  var packer = Packer.new(sample_shop().cartons, order.method, 1 << 40)
  packer.effort = :brief
  in_like_parts(
    largest_first(order.games),
    Cost { cents: to_beat, parcels: 0 },
    Shelf {},
    edit packer,
  ).map(parcels => cost_of(parcels).cents)
}

test "an order that's too large to weigh is tried in like parts, and kept if that's cheaper" {
  set_time_limit(120s)
  order = "post EMPIRES*16 HARBOR*24 TYCOON*16"
  cents = cents_in_like_parts(order, 1_000_000) else panic("its halves can be weighed")

  // A quarter of it can be sent for 3305.
  expect cents <= 4 * 3305
  expect cents_in_like_parts(order, cents) is none
}

test "each game is dealt once, and copies are spread evenly" {
  hands = deal(sample_order("post HARBOR*5 DUEL*4").games, 2)
  expect hands
    == [sample_order("post HARBOR*3 DUEL*2").games, sample_order("post HARBOR*2 DUEL*2").games]
}
