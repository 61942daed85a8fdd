fn stocktake(carton: Str, number: Int) -> Tally { Tally { carton, number, is_delivery: false } }

fn delivery(carton: Str, number: Int) -> Tally { Tally { carton, number, is_delivery: true } }

test "a delivery adds to the last stocktake, or to 0" {
  var ledger = Ledger.new()
  expect ledger.count("a", delivery("CUBE", 0)) == "ok a carton CUBE left 0\n"
  expect ledger.count("b", stocktake("CUBE", 100_000)) == "ok b carton CUBE left 100000\n"
  expect ledger.count("c", delivery("CUBE", 100_000)) == "ok c carton CUBE left 200000\n"
  expect ledger.count("d", stocktake("CUBE", 3)) == "ok d carton CUBE left 3\n"
}

test "a reference is used by just one count" {
  var ledger = Ledger.new()
  first = ledger.count("a", delivery("CUBE", 2))
  expect ledger.count("a", delivery("CUBE", 2)) == first
  expect ledger.count(
    "a",
    each(stocktake("CUBE", 2), delivery("CUBE", 3), delivery("WIDE", 2)),
  ) fails Refusal.reference_used
  expect ledger.shelf.counts == Map.of_pairs([("CUBE", 2)])
}

test "the last 10,000 references are kept, and a repeat doesn't renew one" {
  var ledger = Ledger.new()
  for n in 1..=10_000 { _ = ledger.count("{n}", delivery("CUBE", 1)) }
  expect ledger.count("1", delivery("CUBE", 1)) == "ok 1 carton CUBE left 1\n"

  _ = ledger.count("10001", delivery("CUBE", 1))
  expect ledger.count("2", delivery("CUBE", 1)) == "ok 2 carton CUBE left 2\n"
  expect ledger.count("1", delivery("CUBE", 1)) == "ok 1 carton CUBE left 10002\n"
  expect ledger.receipts.size() == 10_000 and ledger.references.size() == 10_000
}
