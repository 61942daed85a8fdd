import ./samples { sample_order, sample_shop }

// Each parcel's carton and rate, for an order from the sample shop.
fn choice(words: Str) -> Text {
  parcels = plan(sample_shop().cartons, sample_order(words))
  parcels.map(parcel => "{parcel.carton.code}/{parcel.rate.code}").sorted().join(" ")
}

test "a game goes in the carton that's cheapest with its postage" {
  expect choice("post CARDS") == "MAILER/small"
  expect choice("courier TYCOON") == "WIDE/5kg"

  expect choice("post TOWER") == "SMALL/small"
  expect choice("locker DICE-TIN") == "SMALL/B"
}

test "the padding takes up room" {
  // This game would fit in MAILER if that had no padding.
  expect choice("post SPIES") == "SMALL/small"
}

test "a heavier parcel pays a higher rate" {
  expect choice("post HARBOR") == "SQUARE/small"
  expect choice("post SONGBIRD") == "SQUARE/medium"
}

test "games share a carton" {
  expect choice("post CARDS*2") == "MAILER/small"
  expect choice("locker HARBOR RAILWAYS") == "DOUBLE/B"
  expect choice("courier EMPIRES DUNGEON") == "LARGE/15kg"
}

test "a game that fits no locker is refused, though a courier takes it" {
  expect choice("locker PLAYMAT") fails NoCarton { .. }
  expect choice("courier PLAYMAT") == "LONG/5kg"
}
