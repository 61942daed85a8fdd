// What the real server does with counts, takes and cancels that come one at a time.
import server/scenarios { kill, power_loss, set_disk_fault, start, wait, write_file }
import ./benches { ask, ask_together, counted, record_stocktakes, summary }
import ./main { with_shelf }
import ./samples { no_cartons, sample_order }
import /test/support/bench
import /test/support/shops { sample_file, shop_json }

with scenarios

test "the shelf lists each carton in the shop file's order, and outlasts a power failure" {
  with_shelf(() => {
    expect ask("bench", "count c1 WIDE +2") == "ok c1 carton WIDE left 2\n"
    expect ask("bench", "count c2 SQUARE 0") == "ok c2 carton SQUARE left 0\n"
    power_loss()
    start([])
    expect ask("bench", "count c1 WIDE +2") == "ok c1 carton WIDE left 2\n"
    expect ask("bench", "shelf s extra") == "refused s bad-request\n"
    expect ask("bench", "shelf s") == """
      ok s cartons 10
      carton MAILER uncounted
      carton SMALL uncounted
      carton FLAT uncounted
      carton SQUARE left 0
      carton DOUBLE uncounted
      carton LONG uncounted
      carton WIDE left 2
      carton CUBE uncounted
      carton LARGE uncounted
      carton BOARD uncounted

      """
  })
}

test "a count that can't be saved is refused, and can be sent again" {
  with_shelf(() => {
    expect ask("bench", "count c1 WIDE 2") == "ok c1 carton WIDE left 2\n"
    set_disk_fault(:full)
    expect ask("bench", "count c2 WIDE +1") == "refused c2 server-error\n"
    expect ask("bench", "count c1 WIDE 2") == "ok c1 carton WIDE left 2\n" and counted() == "WIDE 2"
    set_disk_fault(:ok)
    wait(10s)
    expect ask("bench", "count c2 WIDE +1") == "ok c2 carton WIDE left 3\n"
  })
}

test "pack quotes from the shelf as it stands, whatever its reference, and takes nothing" {
  with_shelf(() => {
    _ = ask("bench", "count c1 BOARD 1")
    for _ in 0..2 {
      expect ask("bench", "pack c1 courier CROKINOLE").starts_with("ok c1 parcels 1 cents 3380\n")
      expect ask("bench", "pack c1 courier CROKINOLE*2") == "refused c1 out-of-cartons BOARD\n"
    }

    // The shelf makes no difference to this.
    expect ask("bench", "pack 1 post CROKINOLE*2") == "refused 1 no-carton CROKINOLE\n"

    _ = ask("bench", "count c2 SQUARE 0")
    expect ask("bench", "pack 1 post HARBOR").starts_with("ok 1 parcels 1 cents 800\n")
    expect counted() == "SQUARE 0 BOARD 1"
  })
}

test "a new shelf is uncounted, and a count that's refused leaves its reference free" {
  with_shelf(() => {
    expect ask("bench", "shelf s").lines().count(line => line.ends_with(" uncounted")) == 10
    expect summary(ask("bench", "pack 1043 courier PLAYMAT SONGBIRD SPIES")) == "1575 DOUBLE LONG"
    expect ask("bench", "count c2 TUBE 5") == "refused c2 unknown-carton TUBE\n"
    expect ask("bench", "count c2 SQUARE -1") == "refused c2 bad-request\n"
    expect ask("bench", "count c2 SQUARE 1") == "ok c2 carton SQUARE left 1\n"
  })
}

test "the last carton is taken once, from whichever bench, and is put back once" {
  with_shelf(() => {
    expect ask("bench", "count c1 SQUARE 1") == "ok c1 carton SQUARE left 1\n"
    for (sender, verb) in [("bench", "pack"), ("bench", "take"), ("other", "take")] {
      expect ask(sender, "{verb} 2001 post HARBOR") == """
        ok 2001 parcels 1 cents 475
        parcel 1 carton SQUARE rate small grams 1590 cents 475
        place 1 HARBOR flat at 15,15,15 size 296x296x72 on floor

        """
    }

    expect counted() == "SQUARE 0"
    expect ask("bench", "take 2002 post HARBOR") == """
      ok 2002 parcels 1 cents 800
      parcel 1 carton DOUBLE rate medium grams 1680 cents 800
      place 1 HARBOR flat at 12,12,12 size 296x296x72 on floor

      """

    expect ask("bench", "count c1 SQUARE 1") == "ok c1 carton SQUARE left 1\n"
    expect counted() == "SQUARE 0"
    expect ask("bench", "take 2001 post DUEL") == "refused 2001 reference-used\n"
    for _ in 0..2 { expect ask("bench", "cancel 2001") == "ok 2001 cancelled\n" }
    expect counted() == "SQUARE 1"
    expect ask("bench", "take 2001 post HARBOR") == "refused 2001 cancelled\n"
    expect ask("bench", "cancel c1") == "refused c1 unknown-order\n"
  })
}

test "many copies are quoted within the counts" {
  set_time_limit(120s)
  with_shelf(() => {
    record_stocktakes("SQUARE 1 CUBE 1")
    expect summary(ask("bench", "pack 2003 post HARBOR*10")) == "1805 CUBE LARGE"
    expect summary(ask("bench", "pack 2003 post HARBOR*20")) == "3605 DOUBLE LARGE LARGE LARGE"
    expect counted() == "SQUARE 1 CUBE 1"
  })
}

test "the last carton goes to the game that needs it, and that take outlasts a crash" {
  with_shelf(() => {
    record_stocktakes("SQUARE 1 WIDE 1 CUBE 1 BOARD 0")
    chess = ask("bench", "take 2004 post EMPIRES GLASS-CHESS")
    expect summary(chess) == "1780 LARGE WIDE"
    expect chess.contains("cents 845\nplace 1 GLASS-CHESS")
      and chess.contains("cents 935\nplace 1 EMPIRES")

    kill()
    start([])
    expect counted() == "SQUARE 1 WIDE 0 CUBE 1 BOARD 0"
    expect ask("bench", "take 2004 post GLASS-CHESS EMPIRES") == chess
    expect ask("bench", "cancel 2004") == "ok 2004 cancelled\n"
    expect counted() == "SQUARE 1 WIDE 1 CUBE 1 BOARD 0"
  })
}

test "a refused take succeeds after a delivery, and one of two benches gets the last carton" {
  with_shelf(() => {
    record_stocktakes("BOARD 1")
    expect ask("bench", "take 2005 courier CROKINOLE*2") == "refused 2005 out-of-cartons BOARD\n"
    expect counted() == "BOARD 1"
    expect ask("bench", "take 2005 post CROKINOLE") == "refused 2005 no-carton CROKINOLE\n"
    for _ in 0..2 {
      expect ask("bench", "count c6 BOARD +2") == "ok c6 carton BOARD left 3\n"
    }

    expect summary(ask("bench", "take 2005 courier CROKINOLE*2")) == "6760 BOARD BOARD"
    expect counted() == "BOARD 1"

    race = ask_together(["take 2006 courier CROKINOLE", "take 2007 courier CROKINOLE"]).sorted()
    expect summary(race[0]) == "3380 BOARD" and race[1].ends_with(" out-of-cartons BOARD\n")

    kill()
    start([])
    expect counted() == "BOARD 0"
  })
}

test "a mistyped delivery is struck out once, and its reference stays closed" {
  with_shelf(() => {
    record_stocktakes("SQUARE 1 WIDE 1 CUBE 1 BOARD 0")
    expect ask("bench", "count d1 SQUARE +500") == "ok d1 carton SQUARE left 501\n"
    expect ask("bench", "cancel d1") == "ok d1 cancelled\n" and counted().starts_with("SQUARE 1 ")
    expect ask("bench", "count d2 SQUARE +50") == "ok d2 carton SQUARE left 51\n"

    expect ask("other", "cancel d1") == "ok d1 cancelled\n"
    expect ask("bench", "count d1 SQUARE +500") == "refused d1 cancelled\n"
    expect ask("bench", "count d1 SQUARE +50") == "refused d1 reference-used\n"
    expect ask("bench", "take d1 post HARBOR") == "refused d1 reference-used\n"
    expect counted() == "SQUARE 51 WIDE 1 CUBE 1 BOARD 0"
  })
}

test "quotes follow the deliveries that are recorded and cancelled" {
  set_time_limit(120s)
  with_shelf(() => {
    record_stocktakes("SQUARE 51 WIDE 1 CUBE 1 BOARD 0")
    for (request, cubes, quote) in [
      ("count d3 CUBE +20", 21, "1740 CUBE CUBE"),
      ("count d4 CUBE +5", 26, "1740 CUBE CUBE"),
      ("cancel d3", 6, "1740 CUBE CUBE"),
      ("cancel d4", 1, "1805 CUBE LARGE"),
    ] {
      expect ask("bench", request).starts_with("ok ")
      expect counted() == "SQUARE 51 WIDE 1 CUBE {cubes} BOARD 0"
      expect summary(ask("bench", "pack 3001 post HARBOR*10")) == quote
    }
  })
}

test "cancelling a delivery leaves a later take as it was" {
  with_shelf(() => {
    record_stocktakes("SQUARE 51")
    expect ask("bench", "count d5 SQUARE +10") == "ok d5 carton SQUARE left 61\n"
    plan = ask("bench", "take 3002 post HARBOR")
    expect summary(plan) == "475 SQUARE" and counted() == "SQUARE 60"
    expect ask("bench", "cancel d5") == "ok d5 cancelled\n" and counted() == "SQUARE 50"
    expect ask("bench", "take 3002 post HARBOR") == plan
    expect ask("bench", "cancel 3002") == "ok 3002 cancelled\n" and counted() == "SQUARE 51"
  })
}

test "a crash forgets neither a cancelled delivery nor one that can still be cancelled" {
  with_shelf(() => {
    record_stocktakes("SQUARE 1")
    for request in ["count c3 CUBE 1", "count d2 SQUARE +50", "count d3 CUBE +20", "cancel d3"] {
      expect ask("bench", request).starts_with("ok ")
    }

    expect ask("bench", "count d6 LONG +10") == "ok d6 carton LONG left 10\n"
    expect ask("bench", "cancel d6") == "ok d6 cancelled\n" and counted().contains(" LONG 0 ")
    expect ask("bench", "cancel c3") == "refused c3 unknown-order\n"
    expect ask("bench", "cancel d7") == "refused d7 unknown-order\n"

    kill()
    start([])
    expect counted() == "SQUARE 51 LONG 0 CUBE 1"
    expect ask("bench", "count d3 CUBE +20") == "refused d3 cancelled\n"
    expect ask("bench", "cancel d2") == "ok d2 cancelled\n"
    expect counted() == "SQUARE 1 LONG 0 CUBE 1"
  })
}

// Returns the reply, once the bench has checked it against every packing rule.
fn plan_for_at_most(cents: Int, verb: Str, reference: Str, words: Str) -> Text {
  order = sample_order(words)
  slip = bench.Slip { reference, method: order.method, games: order.games }
  reply = ask("bench", "{verb} {reference} {words}")
  price = bench.check(sample_file(), slip, reply)
  expect price is some(paid) and paid <= cents
  reply
}

test "a large order that needs a few scarce cartons is taken, and put back" {
  set_time_limit(120s)
  with_shelf(() => {
    record_stocktakes("SQUARE 1 LONG 0 WIDE 0 CUBE 20 LARGE 3 BOARD 0")
    plan = plan_for_at_most(4613, "take", "4001", "locker DUEL*14 MOSAIC*7 RAILWAYS*13 TYCOON*6")
    (square, cube, large) = (plan.count(" SQUARE "), plan.count(" CUBE "), plan.count(" LARGE "))
    expect counted()
      == "SQUARE {1 - square} LONG 0 WIDE 0 CUBE {20 - cube} LARGE {3 - large} BOARD 0"
    expect ask("bench", "cancel 4001") == "ok 4001 cancelled\n"
    expect counted() == "SQUARE 1 LONG 0 WIDE 0 CUBE 20 LARGE 3 BOARD 0"
  })
}

test "a large order is quoted from a shelf where every carton is counted" {
  set_time_limit(120s)
  (large, cents, words) = each(
    (2, 3500, "locker MOSAIC*9 RAILWAYS*4 SONGBIRD*7 TYCOON*5"),
    (12, 16_045, "post HARBOR*50 TYCOON*50"),
  )
  with_shelf(() => {
    record_stocktakes("MAILER 10 SMALL 10 FLAT 10 SQUARE 1 DOUBLE 10 LONG 0 WIDE 0 CUBE 20 BOARD 0")
    record_stocktakes("LARGE {large}")
    _ = plan_for_at_most(cents, "pack", "4002", words)
  })
}

test "four games share a LARGE by overhanging, and a take that's refused for one takes nothing" {
  with_shelf(() => {
    record_stocktakes("MAILER 10 SMALL 10 FLAT 10 SQUARE 1 DOUBLE 10 LONG 0 WIDE 0 CUBE 20 BOARD 0")
    record_stocktakes("LARGE 12")
    plan = plan_for_at_most(739, "pack", "4004", "locker RAILWAYS SONGBIRD TOWER TYCOON")
    expect plan.contains("carton LARGE rate C grams 6700 cents 739\n")

    record_stocktakes("LARGE 0")
    before = counted()
    expect ask("bench", "take 4005 locker HARBOR TYCOON") == "refused 4005 out-of-cartons LARGE\n"
    expect counted() == before
  })
}

test "three games share the only carton on the shelf by overhanging" {
  with_shelf(() => {
    record_stocktakes("{no_cartons} WIDE 1")
    expect plan_for_at_most(845, "pack", "4006", "post HARBOR MEADOWS SPIES")
      .contains("carton WIDE rate medium grams 3220 cents 845\n")
    expect plan_for_at_most(845, "take", "4007", "post DUEL RAILWAYS SPIES")
      .contains("carton WIDE rate medium grams 3270 cents 845\n")
    expect counted() == no_cartons
  })
}

test "a delivery that never arrived can be cancelled once its take has been" {
  with_shelf(() => {
    record_stocktakes(no_cartons)
    _ = ask("bench", "count g1 LONG +10")
    expect summary(ask("bench", "take 4008 courier PLAYMAT")) == "780 LONG"
    expect ask("bench", "cancel g1") == "refused g1 out-of-cartons LONG\n"
    expect counted().contains(" LONG 9 ")
    expect ask("bench", "cancel 4008") == "ok 4008 cancelled\n"
    expect ask("bench", "cancel g1") == "ok g1 cancelled\n" and counted() == no_cartons

    expect ask("bench", "take g1 post HARBOR*100 HARBOR DUEL*0") == "refused g1 bad-request\n"
  })
}

test "a take is repeated by the same copies, and its reference is closed to anything else" {
  with_shelf(() => {
    first = ask("bench", "take 1 post DUEL*2 CARDS")
    expect first.starts_with("ok 1 ") and ask("bench", "take 1 post DUEL CARDS*01 DUEL") == first
    for other in [
      "take 1 post DUEL CARDS",
      "take 1 locker DUEL*2 CARDS",
      "take 1 post LUDO",
      "take 1 post DUEL*101",
      "count 1 CUBE 1",
      "count 1 TUBE 1",
    ] {
      expect ask("bench", other) == "refused 1 reference-used\n"
    }

    for malformed in ["take 1", "take 1 post DUEL*0", "count 1 CUBE", "cancel 1 now"] {
      expect ask("bench", malformed) == "refused 1 bad-request\n"
    }

    expect ask("bench", "take 2 post LUDO") == "refused 2 unknown-game LUDO\n"
    expect ask("bench", "cancel 2") == "refused 2 unknown-order\n"
  })
}

test "a malformed take gets bad-request, though it has too many games and its reference is used" {
  with_shelf(() => {
    expect ask("bench", "take b post HARBOR").starts_with("ok b ")
    expect ask("bench", "take b post HARBOR*101 **") == "refused b bad-request\n"
    expect ask("bench", "take b post HARBOR*100 HARBOR DUEL*0") == "refused b bad-request\n"
    expect ask("bench", "take b post HARBOR*101") == "refused b reference-used\n"
  })
}

test "cancelled cartons are added to the latest count" {
  with_shelf(() => {
    _ = ask("bench", "take 1 courier CROKINOLE*2")
    _ = ask("bench", "count c BOARD 5")
    expect ask("bench", "cancel 1") == "ok 1 cancelled\n" and counted() == "BOARD 7"
  })
}

test "a delivery can't be cancelled while fewer cartons are left than it brought" {
  (remedy, left) = each(("count e BOARD +2", 0), ("cancel 1", 0), ("count e BOARD 1", 1))
  with_shelf(() => {
    _ = ask("bench", "count d BOARD +20")
    plan = ask("bench", "take 1 courier CROKINOLE*2")
    expect ask("bench", "cancel d") == "refused d out-of-cartons BOARD\n"
    expect ask("bench", "count d BOARD +20") == "ok d carton BOARD left 20\n"
    expect ask("bench", "take 1 courier CROKINOLE*2") == plan and counted() == "BOARD 18"

    expect ask("bench", remedy).starts_with("ok ")
    expect ask("bench", "cancel d") == "ok d cancelled\n" and counted() == "BOARD {left}"
  })
}

test "README.md's cure for cartons that never arrived leaves none on the shelf" {
  with_shelf(() => {
    _ = ask("bench", "count d LONG +10")
    expect summary(ask("bench", "take t courier PLAYMAT")) == "780 LONG"
    for request in ["cancel t", "cancel d", "count s LONG 0"] {
      expect ask("bench", request).starts_with("ok ")
    }

    // The packer, who has no carton, cancels too.
    expect ask("packer", "cancel t") == "ok t cancelled\n" and counted() == "LONG 0"
  })
}

test "replies and counts outlast a change to the shop file" {
  with_shelf(() => {
    requests = ["count c BOARD 3", "take 1 courier CROKINOLE", "count e BOARD +4"]
    replies = requests.map(request => ask("bench", request))
    kill()
    write_file(
      "shop.json",
      shop_json.replace("BOARD", "TRAY").replace("CROKINOLE", "CARROM").replace("courier", "van"),
    )
    start([])
    expect requests.map(request => ask("bench", request)) == replies
    expect ask("bench", "count d BOARD 1") == "refused d unknown-carton BOARD\n" and counted() == ""
    expect ask("bench", "cancel 1") == "ok 1 cancelled\n"
    expect ask("bench", "cancel e") == "ok e cancelled\n"

    kill()
    write_file("shop.json", shop_json)
    start([])
    expect counted() == "BOARD 3"
  })
}

test "a take that's refused leaves its reference free, until it succeeds" {
  with_shelf(() => {
    record_stocktakes(no_cartons)
    expect ask("bench", "take 5002 locker CARDS PLAYMAT") == "refused 5002 no-carton PLAYMAT\n"
    expect ask("bench", "take 5002 post CARDS") == "refused 5002 out-of-cartons MAILER\n"
    _ = ask("bench", "count h1 SMALL +1")
    for item in ["CARDS", "CARDS*01"] {
      expect ask("bench", "take 5002 post {item}") == """
        ok 5002 parcels 1 cents 455
        parcel 1 carton SMALL rate small grams 300 cents 455
        place 1 CARDS flat at 15,15,15 size 122x96x22 on floor

        """
      expect counted() == no_cartons
    }

    expect ask("bench", "take 5002 pigeon LUDO") == "refused 5002 reference-used\n"
  })
}

test "after a stocktake, a cancelled delivery changes nothing, but a cancelled take is added" {
  with_shelf(() => {
    record_stocktakes(no_cartons)
    _ = ask("bench", "count h2 DOUBLE +500")
    _ = ask("bench", "count h3 DOUBLE 48")
    expect ask("bench", "cancel h2") == "ok h2 cancelled\n" and counted().contains(" DOUBLE 48 ")
    expect summary(ask("bench", "take 5003 post HARBOR")) == "800 DOUBLE"
    _ = ask("bench", "count h4 DOUBLE 40")
    expect ask("bench", "cancel 5003") == "ok 5003 cancelled\n"
    expect counted().contains(" DOUBLE 41 ")
  })
}

test "a large order is planned around the one LARGE that it needs, and refused without it" {
  set_time_limit(120s)
  request = "pack 5005 locker DUEL*14 MOSAIC*7 RAILWAYS*13 TYCOON*6"
  with_shelf(() => {
    record_stocktakes("{no_cartons} CUBE 20 LARGE 1")
    expect summary(ask("bench", request)) == "4783 CUBE CUBE CUBE CUBE CUBE CUBE LARGE"
    _ = ask("bench", "count h9 LARGE 0")
    expect ask("bench", request) == "refused 5005 out-of-cartons LARGE\n"
  })
}
