import ./samples { sample_order, sample_shop }

// Each parcel's carton and rate, for an order from the sample shop.
fn choice(words: Str) -> Text {
  parcels = plan(sample_shop().cartons, sample_order(words))
  parcels.map(parcel => "{parcel.carton.code}/{parcel.rate.code}").sorted().join(" ")
}

test "a game goes in the carton that's cheapest with its postage" {
  expect choice("post CARDS") == "MAILER/small"
  expect choice("courier TYCOON") == "WIDE/5kg"

  expect choice("post TOWER") == "SMALL/small"
  expect choice("locker DICE-TIN") == "SMALL/B"
}

test "the padding takes up room" {
  // This game would fit in MAILER if that had no padding.
  expect choice("post SPIES") == "SMALL/small"
}

test "a heavier parcel pays a higher rate" {
  expect choice("post HARBOR") == "SQUARE/small"
  expect choice("post SONGBIRD") == "SQUARE/medium"
}

test "games share a carton" {
  expect choice("post CARDS*2") == "MAILER/small"
  expect choice("locker HARBOR RAILWAYS") == "DOUBLE/B"
  expect choice("courier EMPIRES DUNGEON") == "LARGE/15kg"
}

test "an order is split when that's cheaper" {
  // Both fit in BOARD, but the courier charges for that as a bulky parcel.
  expect choice("courier PLAYMAT HARBOR") == "LONG/5kg SQUARE/5kg"

  // Together they'd weigh over 10 kg, and the smallest is cheaper to post by itself.
  expect choice("post EMPIRES*2 MOSAIC") == "LARGE/medium SQUARE/small"
}

test "an order is split when it has to be" {
  // Nothing may go on the chess set, and no carton has room for two side by side.
  expect choice("post GLASS-CHESS*2") == "WIDE/medium WIDE/medium"
}

test "a game that fits no locker is refused, though a courier takes it" {
  expect choice("locker PLAYMAT") fails NoCarton { .. }
  expect choice("courier PLAYMAT") == "LONG/5kg"
}
