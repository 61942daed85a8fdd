fn stocktake(carton: Str, number: Int) -> Tally { Tally { carton, number, is_delivery: false } }

fn delivery(carton: Str, number: Int) -> Tally { Tally { carton, number, is_delivery: true } }

fn Ledger.left_of(self, carton: Str) -> Size? { @shelf.counts.get(carton) }

test "a delivery adds to the last stocktake, or to 0" {
  var ledger = Ledger.new()
  expect ledger.count("a", delivery("CUBE", 0)) == "ok a carton CUBE left 0\n"
  expect ledger.count("b", stocktake("CUBE", 100_000)) == "ok b carton CUBE left 100000\n"
  expect ledger.count("c", delivery("CUBE", 100_000)) == "ok c carton CUBE left 200000\n"
  expect ledger.count("d", stocktake("CUBE", 3)) == "ok d carton CUBE left 3\n"
}

test "a reference is used by just one count" {
  var ledger = Ledger.new()
  first = ledger.count("a", delivery("CUBE", 2))
  expect ledger.count("a", delivery("CUBE", 2)) == first
  expect ledger.count(
    "a",
    each(stocktake("CUBE", 2), delivery("CUBE", 3), delivery("WIDE", 2)),
  ) fails Refusal.reference_used
  expect ledger.shelf.counts == Map.of_pairs([("CUBE", 2)])
}

test "the last 10,000 references are kept, and a repeat doesn't renew one" {
  var ledger = Ledger.new()
  for n in 1..=10_000 { _ = ledger.count("{n}", delivery("CUBE", 1)) }
  expect ledger.count("1", delivery("CUBE", 1)) == "ok 1 carton CUBE left 1\n"

  _ = ledger.count("10001", delivery("CUBE", 1))
  expect ledger.count("2", delivery("CUBE", 1)) == "ok 2 carton CUBE left 2\n"
  expect ledger.count("1", delivery("CUBE", 1)) == "ok 1 carton CUBE left 10002\n"
  expect ledger.receipts.size() == 10_000 and ledger.references.size() == 10_000
}

test "a cancelled delivery is struck out once, and its carton stays counted" {
  var ledger = Ledger.new()
  number = each(0, 1, 100_000)
  _ = ledger.count("a", delivery("CUBE", number))
  _ = ledger.count("b", delivery("WIDE", 7))
  ledger.cancel("a")
  expect ledger.shelf.counts == Map.of_pairs([("CUBE", 0), ("WIDE", 7)])

  expect ledger.count("a", delivery("CUBE", number)) fails Refusal.cancelled
  _ = ledger.count("c", delivery("CUBE", 100_000))
  ledger.cancel("a")
  expect ledger.left_of("CUBE") == 100_000
}

test "a cancelled delivery changes the count unless its own carton has had a stocktake since" {
  (later, left) = each(
    (stocktake("CUBE", 0), 0),
    (stocktake("CUBE", 5), 5),
    (stocktake("CUBE", 60), 60),
    (stocktake("WIDE", 60), 1),
    (delivery("CUBE", 60), 61),
  )

  var ledger = Ledger.new()
  _ = ledger.count("a", stocktake("CUBE", 1))
  _ = ledger.count("b", delivery("CUBE", 5))
  _ = ledger.count("c", later)
  _ = ledger.count("d", delivery("LONG", 1))
  ledger.cancel("b")
  expect ledger.left_of("CUBE") == left and ledger.is_cancelled("b")
}

test "the oldest delivery can be cancelled, which doesn't renew it" {
  (second, left) = each((stocktake("CUBE", 3), 10_001), (delivery("CUBE", 0), 9998))
  var ledger = Ledger.new()
  _ = ledger.count("0", delivery("WIDE", 1))
  _ = ledger.count("1", delivery("CUBE", 500))
  _ = ledger.count("2", second)
  for n in 3..=10_000 { _ = ledger.count("{n}", delivery("CUBE", 1)) }
  expect ledger.cancel("0") fails Refusal.unknown_order
  ledger.cancel("1")
  expect ledger.left_of("CUBE") == left

  _ = ledger.count("10001", stocktake("CUBE", 4))
  expect ledger.cancel("1") fails Refusal.unknown_order

  // The reference is new again, and is now later than the stocktake.
  expect ledger.count("1", delivery("CUBE", 500)) == "ok 1 carton CUBE left 504\n"
  ledger.cancel("1")
  expect ledger.left_of("CUBE") == 4
}
