// These tests run the real main on a simulated network and clock.
import json
import random
import tasks
import server/scenarios {
  checkpoint, kill, power_loss, read_file, read_file_bytes, remove_file, run_command, send_sigterm,
  set_disk_fault, start, udp_connect_to, wait, write_bytes, write_file,
}
import ./samples { sample_order, shop_json }
import ./shop { ShopFile }
import /test/support/bench

with scenarios

fn with_server(scenario: fn()) {
  scenarios.run(
    main,
    settings: ["--listen", "127.0.0.1:8090", "--shop", "shop.json"],
    files: [("shop.json", shop_json)],
    scenario,
  )
}

// Sends a datagram, unless it's empty, and returns the next one that arrives within a second.
fn ask(sender: Str, request: Str) -> Text {
  udp_connect_to(sender, 8090)
  write_bytes(sender, request, 1s).bytes().utf8_lossy()
}

test "the reply names the carton and says where each game goes" {
  with_server(() => {
    expect ask("bench", "pack 1042 locker HARBOR RAILWAYS\n") == """
      ok 1042 parcels 1 cents 504
      parcel 1 carton DOUBLE rate B grams 3180 cents 504
      place 1 RAILWAYS flat at 12,12,12 size 298x298x80 on floor
      place 2 HARBOR flat at 12,12,92 size 296x296x72 on 1

      """
  })
}

test "the order in README.md gets the reply that it shows" {
  with_server(() => {
    expect ask("bench", "pack 1043 courier PLAYMAT SONGBIRD SPIES\n") == """
      ok 1043 parcels 2 cents 1575
      parcel 1 carton DOUBLE rate 5kg grams 3130 cents 795
      place 1 SONGBIRD flat at 12,12,12 size 296x296x78 on floor
      place 2 SPIES flat at 12,12,90 size 230x160x55 on 1
      parcel 2 carton LONG rate 5kg grams 950 cents 780
      place 1 PLAYMAT flat at 15,15,15 size 630x75x75 on floor

      """
  })
}

test "the text that comes back for a drawn order keeps every rule" (seed: u32) {
  file = json.decode_strict<ShopFile>(shop_json)
  var rng = random.new(seed)
  slips = List.filled_by(6, n => bench.any_slip(file, n + 1, edit rng))
  with_server(() => {
    for slip in slips {
      expect bench.check(file, slip, ask("bench", slip.request())) succeeds
    }
  })
}

test "a refusal names the order and says why" {
  with_server(() => {
    expect ask("bench", "pack 1 post") == "refused 1 bad-request\n"
    expect ask("bench", "pack 2 post CARDS LUDO") == "refused 2 unknown-game LUDO\n"
    expect ask("bench", "pack 3 post CARDS*101") == "refused 3 too-many-games 100\n"
    expect ask("bench", "pack 4 pigeon CARDS") == "refused 4 unknown-method pigeon\n"
    expect ask("bench", "pack 5 locker CARDS PLAYMAT") == "refused 5 no-carton PLAYMAT\n"
  })
}

test "a datagram that isn't a request gets no reply" {
  with_server(() => {
    expect ask("bench", "refused 1 bad-request\n") == ""
    expect ask("bench", "pack 1 post CARDS").starts_with("ok 1 ")
  })
}

test "a bench that lost its reply gets the same plan again" {
  with_server(() => {
    request = "pack 7 courier HARBOR*2 SPIES CARDS*3 TOWER"
    first = ask("bench", request)
    expect first.starts_with("ok 7 ") and ask("bench", request) == first
  })
}

test "benches that ask at once each get their own order's plan" {
  with_server(() => {
    requests = List.filled_by(3, n => "pack {n % 2} post DUEL*{n + 1}")
    alone = requests.map(request => ask("bench", request))
    together = simulate(only: [], () => tasks.map_index(3, n => ask("bench-{n}", requests[n])))
    expect together == alone and alone.all(reply => reply.starts_with("ok "))
  })
}

test "a bench is told if the system won't send its plan" {
  with_server(() => {
    Udp.reply.answer_next(:refused)
    expect ask("bench", "pack 1 post CARDS") == "refused 1 server-error\n"
  })
}

test "the server won't start with a bad shop file, and says what's wrong" {
  (good, bad, complaint) = each(
    (`"DUEL"`, `"CARDS"`, "twice"),
    (`"DUEL"`, `"THE DUEL"`, "no space"),
    (`"MAILER"`, `"SMALL"`, "twice"),
    (`"padding": 10`, `"padding": 30`, "no room"),
    (`"length": 246`, `"length": 239`, "larger than its outside"),
    (`"length": 203`, `"length": 0`, "length"),
    (`"must_lie_flat": true`, `"must_lay_flat": true`, "must_l"),
  )
  scenarios.run(
    main,
    autostart: false,
    files: [("shop.json", shop_json.replace(good, bad))],
    () => {
      result = run_command("--listen 127.0.0.1:8090 --shop shop.json")
      expect result.exit_code == 2 and result.stderr.contains(complaint)
    },
  )
}

test "SIGTERM stops the server at once" {
  with_server(() => {
    since = checkpoint()
    send_sigterm()
    expect since.exit_codes() == [0] and checkpoint().at - since.at < 1000
  })
}

// The rest have a shelf.

fn with_shelf(scenario: fn()) {
  scenarios.run(
    main,
    settings: ["--listen", "127.0.0.1:8090", "--shop", "shop.json", "--data", "shelf"],
    files: [("shop.json", shop_json)],
    scenario,
  )
}

// The cartons that are counted, as `CODE N CODE N…`.
fn counted() -> Text {
  ask("clerk", "shelf s")
    .lines()
    .filter(line => line.contains(" left "))
    .map(line => line.replace("carton ", "").replace(" left", ""))
    .join(" ")
}

test "without a data folder, only pack is answered" {
  with_server(() => {
    for request in ["count 1 CUBE 1", "shelf 1", "take 1 post CARDS", "cancel 1"] {
      expect ask("bench", request) == "refused 1 no-shelf\n"
    }
  })
}

test "the shelf lists each carton in the shop file's order, and outlasts a power failure" {
  with_shelf(() => {
    expect ask("bench", "count c1 WIDE +2") == "ok c1 carton WIDE left 2\n"
    expect ask("bench", "count c2 SQUARE 0") == "ok c2 carton SQUARE left 0\n"
    power_loss()
    start([])
    expect ask("bench", "count c1 WIDE +2") == "ok c1 carton WIDE left 2\n"
    expect ask("bench", "shelf s extra") == "refused s bad-request\n"
    expect ask("bench", "shelf s") == """
      ok s cartons 10
      carton MAILER uncounted
      carton SMALL uncounted
      carton FLAT uncounted
      carton SQUARE left 0
      carton DOUBLE uncounted
      carton LONG uncounted
      carton WIDE left 2
      carton CUBE uncounted
      carton LARGE uncounted
      carton BOARD uncounted

      """
  })
}

test "a count that can't be saved is refused, and can be sent again" {
  with_shelf(() => {
    expect ask("bench", "count c1 WIDE 2") == "ok c1 carton WIDE left 2\n"
    set_disk_fault(:full)
    expect ask("bench", "count c2 WIDE +1") == "refused c2 server-error\n"
    expect ask("bench", "count c1 WIDE 2") == "ok c1 carton WIDE left 2\n" and counted() == "WIDE 2"
    set_disk_fault(:ok)
    wait(10s)
    expect ask("bench", "count c2 WIDE +1") == "ok c2 carton WIDE left 3\n"
  })
}

test "SIGTERM stops a server that has a shelf at once" {
  with_shelf(() => {
    _ = ask("bench", "count c1 WIDE 2")
    since = checkpoint()
    send_sigterm()
    expect since.exit_codes() == [0] and checkpoint().at - since.at < 1000
    start([])
    expect counted() == "WIDE 2"
  })
}

test "pack quotes from the shelf as it stands, whatever its reference, and takes nothing" {
  with_shelf(() => {
    _ = ask("bench", "count c1 BOARD 1")
    for _ in 0..2 {
      expect ask("bench", "pack c1 courier CROKINOLE").starts_with("ok c1 parcels 1 cents 3380\n")
      expect ask("bench", "pack c1 courier CROKINOLE*2") == "refused c1 out-of-cartons BOARD\n"
    }

    // The shelf makes no difference to this.
    expect ask("bench", "pack 1 post CROKINOLE*2") == "refused 1 no-carton CROKINOLE\n"

    _ = ask("bench", "count c2 SQUARE 0")
    expect ask("bench", "pack 1 post HARBOR").starts_with("ok 1 parcels 1 cents 800\n")
    expect counted() == "SQUARE 0 BOARD 1"
  })
}

// The price and the cartons of a plan.
fn summary(reply: Str) -> Text {
  words = reply.lines().map(line => line.words().list())
  cartons = words.filter(line => line[0] == "parcel").map(line => line[3]).sorted()
  "{words[0][5]} {cartons.join(" ")}"
}

fn first_cases() {
  expect ask("bench", "shelf s").lines().count(line => line.ends_with(" uncounted")) == 10
  expect summary(ask("bench", "pack 1043 courier PLAYMAT SONGBIRD SPIES")) == "1575 DOUBLE LONG"
  expect ask("bench", "count c1 SQUARE 1") == "ok c1 carton SQUARE left 1\n"
  expect ask("bench", "count c2 TUBE 5") == "refused c2 unknown-carton TUBE\n"
  expect ask("bench", "count c2 SQUARE -1") == "refused c2 bad-request\n"

  for (bench, verb) in [("bench", "pack"), ("bench", "take"), ("other", "take")] {
    expect ask(bench, "{verb} 2001 post HARBOR") == """
      ok 2001 parcels 1 cents 475
      parcel 1 carton SQUARE rate small grams 1590 cents 475
      place 1 HARBOR flat at 15,15,15 size 296x296x72 on floor

      """
  }

  expect counted() == "SQUARE 0"
  expect ask("bench", "take 2002 post HARBOR") == """
    ok 2002 parcels 1 cents 800
    parcel 1 carton DOUBLE rate medium grams 1680 cents 800
    place 1 HARBOR flat at 12,12,12 size 296x296x72 on floor

    """

  expect ask("bench", "count c1 SQUARE 1") == "ok c1 carton SQUARE left 1\n"
  expect counted() == "SQUARE 0"
  expect ask("bench", "take 2001 post DUEL") == "refused 2001 reference-used\n"
  for _ in 0..2 { expect ask("bench", "cancel 2001") == "ok 2001 cancelled\n" }
  expect counted() == "SQUARE 1"
  expect ask("bench", "take 2001 post HARBOR") == "refused 2001 cancelled\n"
  expect ask("bench", "cancel c1") == "refused c1 unknown-order\n"
}

// These go on from a shelf that has SQUARE 1, WIDE 1, CUBE 1 and BOARD 0.
fn mistyped_deliveries() {
  expect ask("bench", "count d1 SQUARE +500") == "ok d1 carton SQUARE left 501\n"
  expect ask("bench", "cancel d1") == "ok d1 cancelled\n" and counted().starts_with("SQUARE 1 ")
  expect ask("bench", "count d2 SQUARE +50") == "ok d2 carton SQUARE left 51\n"

  expect ask("other", "cancel d1") == "ok d1 cancelled\n"
  expect ask("bench", "count d1 SQUARE +500") == "refused d1 cancelled\n"
  expect ask("bench", "count d1 SQUARE +50") == "refused d1 reference-used\n"
  expect ask("bench", "take d1 post HARBOR") == "refused d1 reference-used\n"
  expect counted() == "SQUARE 51 WIDE 1 CUBE 1 BOARD 0"

  for (request, cubes, quote) in [
    ("count d3 CUBE +20", 21, "1740 CUBE CUBE"),
    ("count d4 CUBE +5", 26, "1740 CUBE CUBE"),
    ("cancel d3", 6, "1740 CUBE CUBE"),
    ("cancel d4", 1, "1805 CUBE LARGE"),
  ] {
    expect ask("bench", request).starts_with("ok ")
    expect counted() == "SQUARE 51 WIDE 1 CUBE {cubes} BOARD 0"
    expect summary(ask("bench", "pack 3001 post HARBOR*10")) == quote
  }

  expect ask("bench", "count d5 SQUARE +10") == "ok d5 carton SQUARE left 61\n"
  plan = ask("bench", "take 3002 post HARBOR")
  expect summary(plan) == "475 SQUARE" and counted().starts_with("SQUARE 60 ")
  expect ask("bench", "cancel d5") == "ok d5 cancelled\n" and counted().starts_with("SQUARE 50 ")
  expect ask("bench", "take 3002 post HARBOR") == plan
  expect ask("bench", "cancel 3002") == "ok 3002 cancelled\n"
  expect counted().starts_with("SQUARE 51 ")

  expect ask("bench", "count d6 LONG +10") == "ok d6 carton LONG left 10\n"
  expect ask("bench", "cancel d6") == "ok d6 cancelled\n" and counted().contains(" LONG 0 ")
  expect ask("bench", "cancel c3") == "refused c3 unknown-order\n"
  expect ask("bench", "cancel d7") == "refused d7 unknown-order\n"

  kill()
  start([])
  expect counted() == "SQUARE 51 LONG 0 WIDE 1 CUBE 1 BOARD 0"
  expect ask("bench", "count d3 CUBE +20") == "refused d3 cancelled\n"
  expect ask("bench", "cancel d2") == "ok d2 cancelled\n"
  expect counted() == "SQUARE 1 LONG 0 WIDE 1 CUBE 1 BOARD 0"
}

fn restock(counts: Str, references: Str, first: Int) {
  for n, pair in counts.words().list().chunks(2).list() {
    expect ask("bench", "count {references}{first + n} {pair[0]} {pair[1]}").starts_with("ok ")
  }
}

// Returns the reply, once the bench has checked it against every packing rule.
fn plan_for_at_most(cents: Int, verb: Str, reference: Str, words: Str) -> Text {
  order = sample_order(words)
  slip = bench.Slip { reference, method: order.method, games: order.games }
  reply = ask("bench", "{verb} {reference} {words}")
  price = bench.check(json.decode_strict<ShopFile>(shop_json), slip, reply)
  expect price is some(paid) and paid <= cents
  reply
}

fn large_orders_with_few_cartons() {
  restock("WIDE 0 CUBE 20 LARGE 3", "e", 1)
  plan = plan_for_at_most(4613, "take", "4001", "locker DUEL*14 MOSAIC*7 RAILWAYS*13 TYCOON*6")
  (square, cube, large) = (plan.count(" SQUARE "), plan.count(" CUBE "), plan.count(" LARGE "))
  expect counted() == "SQUARE {1 - square} LONG 0 WIDE 0 CUBE {20 - cube} LARGE {3 - large} BOARD 0"
  expect ask("bench", "cancel 4001") == "ok 4001 cancelled\n"
  expect counted() == "SQUARE 1 LONG 0 WIDE 0 CUBE 20 LARGE 3 BOARD 0"

  restock("LARGE 2 MAILER 10 SMALL 10 FLAT 10 DOUBLE 10", "e", 4)
  _ = plan_for_at_most(3500, "pack", "4002", "locker MOSAIC*9 RAILWAYS*4 SONGBIRD*7 TYCOON*5")
  restock("LARGE 12", "e", 9)
  _ = plan_for_at_most(16_045, "pack", "4003", "post HARBOR*50 TYCOON*50")
}

fn small_orders_that_overhang() {
  plan = plan_for_at_most(739, "pack", "4004", "locker RAILWAYS SONGBIRD TOWER TYCOON")
  expect plan.contains("carton LARGE rate C grams 6700 cents 739\n")
  restock("LARGE 0", "e", 10)
  before = counted()
  expect ask("bench", "take 4005 locker HARBOR TYCOON") == "refused 4005 out-of-cartons LARGE\n"
  expect counted() == before

  restock("MAILER 0 SMALL 0 FLAT 0 SQUARE 0 DOUBLE 0 CUBE 0 WIDE 1", "f", 1)
  expect plan_for_at_most(845, "pack", "4006", "post HARBOR MEADOWS SPIES")
    .contains("carton WIDE rate medium grams 3220 cents 845\n")
  expect plan_for_at_most(845, "take", "4007", "post DUEL RAILWAYS SPIES")
    .contains("carton WIDE rate medium grams 3270 cents 845\n")
  expect counted().contains(" WIDE 0 ")
}

fn last_cases() {
  _ = ask("bench", "count g1 LONG +10")
  expect summary(ask("bench", "take 4008 courier PLAYMAT")) == "780 LONG"
  expect ask("bench", "cancel g1") == "refused g1 out-of-cartons LONG\n"
  expect counted().contains(" LONG 9 ")
  expect ask("bench", "cancel 4008") == "ok 4008 cancelled\n"
  expect ask("bench", "cancel g1") == "ok g1 cancelled\n" and counted().contains(" LONG 0 ")

  expect ask("bench", "take 4007 post HARBOR*101 **") == "refused 4007 bad-request\n"
  expect ask("bench", "take g1 post HARBOR*100 HARBOR DUEL*0") == "refused g1 bad-request\n"
  expect ask("bench", "take 4007 post HARBOR*101") == "refused 4007 reference-used\n"
}

test "a day at the benches, from an empty folder to a crash" {
  set_time_limit(120s)
  with_shelf(() => {
    first_cases()

    _ = ask("bench", "count c3 CUBE 1")
    expect summary(ask("bench", "pack 2003 post HARBOR*10")) == "1805 CUBE LARGE"
    expect summary(ask("bench", "pack 2003 post HARBOR*20")) == "3605 DOUBLE LARGE LARGE LARGE"
    expect counted() == "SQUARE 1 CUBE 1"

    _ = ask("bench", "count c4 WIDE 1")
    chess = ask("bench", "take 2004 post EMPIRES GLASS-CHESS")
    expect summary(chess) == "1780 LARGE WIDE"
    expect chess.contains("cents 845\nplace 1 GLASS-CHESS")
      and chess.contains("cents 935\nplace 1 EMPIRES")

    _ = ask("bench", "count c5 BOARD 1")
    expect ask("bench", "take 2005 courier CROKINOLE*2") == "refused 2005 out-of-cartons BOARD\n"
    expect counted().ends_with("BOARD 1")
    expect ask("bench", "take 2005 post CROKINOLE") == "refused 2005 no-carton CROKINOLE\n"
    for _ in 0..2 {
      expect ask("bench", "count c6 BOARD +2") == "ok c6 carton BOARD left 3\n"
    }

    expect summary(ask("bench", "take 2005 courier CROKINOLE*2")) == "6760 BOARD BOARD"
    expect counted().ends_with("BOARD 1")

    race = tasks.map_index(2, n => ask("bench-{n}", "take {2006 + n} courier CROKINOLE")).sorted()
    expect summary(race[0]) == "3380 BOARD" and race[1].ends_with(" out-of-cartons BOARD\n")

    kill()
    start([])
    expect counted() == "SQUARE 1 WIDE 0 CUBE 1 BOARD 0"
    expect ask("bench", "take 2004 post GLASS-CHESS EMPIRES") == chess
    expect ask("bench", "cancel 2004") == "ok 2004 cancelled\n"
    expect counted() == "SQUARE 1 WIDE 1 CUBE 1 BOARD 0"

    mistyped_deliveries()
    large_orders_with_few_cartons()
    small_orders_that_overhang()
    last_cases()
  })
}

test "a take is repeated by the same copies, and its reference is closed to anything else" {
  with_shelf(() => {
    first = ask("bench", "take 1 post DUEL*2 CARDS")
    expect first.starts_with("ok 1 ") and ask("bench", "take 1 post DUEL CARDS*01 DUEL") == first
    for other in [
      "take 1 post DUEL CARDS",
      "take 1 locker DUEL*2 CARDS",
      "take 1 post LUDO",
      "take 1 post DUEL*101",
      "count 1 CUBE 1",
      "count 1 TUBE 1",
    ] {
      expect ask("bench", other) == "refused 1 reference-used\n"
    }

    for malformed in ["take 1", "take 1 post DUEL*0", "count 1 CUBE", "cancel 1 now"] {
      expect ask("bench", malformed) == "refused 1 bad-request\n"
    }

    expect ask("bench", "take 2 post LUDO") == "refused 2 unknown-game LUDO\n"
    expect ask("bench", "cancel 2") == "refused 2 unknown-order\n"
  })
}

test "a malformed take gets bad-request, though it has too many games and its reference is used" {
  with_shelf(() => {
    expect ask("bench", "take b post HARBOR").starts_with("ok b ")
    expect ask("bench", "take b post HARBOR*101 **") == "refused b bad-request\n"
    expect ask("bench", "take b post HARBOR*100 HARBOR DUEL*0") == "refused b bad-request\n"
    expect ask("bench", "take b post HARBOR*101") == "refused b reference-used\n"
  })
}

test "cancelled cartons are added to the latest count" {
  with_shelf(() => {
    _ = ask("bench", "take 1 courier CROKINOLE*2")
    _ = ask("bench", "count c BOARD 5")
    expect ask("bench", "cancel 1") == "ok 1 cancelled\n" and counted() == "BOARD 7"
  })
}

test "a delivery can't be cancelled while fewer cartons are left than it brought" {
  (remedy, left) = each(("count e BOARD +2", 0), ("cancel 1", 0), ("count e BOARD 1", 1))
  with_shelf(() => {
    _ = ask("bench", "count d BOARD +20")
    plan = ask("bench", "take 1 courier CROKINOLE*2")
    expect ask("bench", "cancel d") == "refused d out-of-cartons BOARD\n"
    expect ask("bench", "count d BOARD +20") == "ok d carton BOARD left 20\n"
    expect ask("bench", "take 1 courier CROKINOLE*2") == plan and counted() == "BOARD 18"

    expect ask("bench", remedy).starts_with("ok ")
    expect ask("bench", "cancel d") == "ok d cancelled\n" and counted() == "BOARD {left}"
  })
}

test "README.md's cure for cartons that never arrived leaves none on the shelf" {
  with_shelf(() => {
    _ = ask("bench", "count d LONG +10")
    expect summary(ask("bench", "take t courier PLAYMAT")) == "780 LONG"
    for request in ["cancel t", "cancel d", "count s LONG 0"] {
      expect ask("bench", request).starts_with("ok ")
    }

    // The packer, who has no carton, cancels too.
    expect ask("packer", "cancel t") == "ok t cancelled\n" and counted() == "LONG 0"
  })
}

test "replies and counts outlast a change to the shop file" {
  with_shelf(() => {
    requests = ["count c BOARD 3", "take 1 courier CROKINOLE", "count e BOARD +4"]
    replies = requests.map(request => ask("bench", request))
    kill()
    write_file(
      "shop.json",
      shop_json.replace("BOARD", "TRAY").replace("CROKINOLE", "CARROM").replace("courier", "van"),
    )
    start([])
    expect requests.map(request => ask("bench", request)) == replies
    expect ask("bench", "count d BOARD 1") == "refused d unknown-carton BOARD\n" and counted() == ""
    expect ask("bench", "cancel 1") == "ok 1 cancelled\n"
    expect ask("bench", "cancel e") == "ok e cancelled\n"

    kill()
    write_file("shop.json", shop_json)
    start([])
    expect counted() == "BOARD 3"
  })
}

// Sends each from a bench of its own, all at once.
fn ask_together(requests: [Text]) -> List<Text> {
  tasks.map_index(requests.size, n => ask("bench-{n}", requests[n]))
}

// Each order's best plan depends on what the others have taken.
const rush: List<Text> = [
  "take 1 post HARBOR",
  "take 1 post HARBOR",
  "take 2 post HARBOR",
  "take 3 post HARBOR",
  "cancel 0",
  "count c3 DOUBLE +1",
]

fn prepare_for_rush() {
  for request in ["count c1 SQUARE 1", "count c2 DOUBLE 0", "take 0 post HARBOR"] {
    expect ask("bench", request).starts_with("ok ")
  }
}

// What the rush gives if it comes in this order, worked out by hand: each reply's first line, and
// then the counts.
fn one_at_a_time(sequence: [Int]) -> List<Text> {
  var squares = 0, doubles = 0, seen = List.filled(rush.size, Text())
  for at in sequence {
    if at == 4 {
      (squares, seen[at]) = (squares + 1, "ok 0 cancelled")
    } else if at == 5 {
      (doubles, seen[at]) = (doubles + 1, "ok c3 carton DOUBLE left 1")
    } else if at < 2 and seen[1 - at] != "" {
      seen[at] = seen[1 - at]
    } else {
      cents = if squares > 0 { 475 } else if doubles > 0 { 800 } else { 845 }
      if cents == 475 { squares -= 1 }
      if cents == 800 { doubles -= 1 }
      seen[at] = "ok {max(at, 1)} parcels 1 cents {cents}"
    }
  }

  seen + ["SQUARE {squares} DOUBLE {doubles}"]
}

fn could_come_one_at_a_time(replies: [Text]) -> Bool {
  seen = replies.map(reply => Text(reply.cut('\n').0)) + [counted()]
  var sequences: List<List<Int>> = [[]]
  for next in 0..rush.size {
    sequences = sequences.flat_map(
      so_far => List.filled_by(next + 1, at => so_far[..at] + [next] + so_far[at..])
    )
  }

  sequences.any(sequence => one_at_a_time(sequence) == seen)
}

test "requests that overlap act as if they came one at a time" {
  set_time_limit(120s)
  with_shelf(() => {
    prepare_for_rush()
    expect could_come_one_at_a_time(simulate(only: [], () => ask_together(rush)))
  })
}

test "whatever fails, what was acknowledged stays, and asking again does nothing twice" {
  set_time_limit(120s)
  with_shelf(() => {
    prepare_for_rush()
    first = simulate(() => ask_together(rush))

    // New benches ask, since a late reply may still be on its way to the old ones.
    again = rush.map(request => ask("clerk", request))
    for n, reply in first {
      if reply.starts_with("ok ") { expect again[n] == reply }
    }

    power_loss()
    start([])
    expect could_come_one_at_a_time(again)
  })
}

test "a delivery is struck out once, whatever fails and whoever else cancels it" {
  set_time_limit(120s)
  with_shelf(() => {
    _ = ask("bench", "count c BOARD 10")
    _ = ask("bench", "count d BOARD +3")
    first = simulate(() => ask_together(["cancel d", "cancel d", "count d BOARD +3", "cancel d"]))
    power_loss()
    start([])
    if first.has("ok d cancelled\n") or first.has("refused d cancelled\n") {
      expect counted() == "BOARD 10"
    }

    expect ask("clerk", "cancel d") == "ok d cancelled\n" and counted() == "BOARD 10"
  })
}

test "a delivery's last carton is either taken or struck out, and never both" {
  set_time_limit(120s)
  with_shelf(() => {
    _ = ask("bench", "count d BOARD +1")
    replies = simulate(only: [], () => ask_together(["take 1 courier CROKINOLE", "cancel d"]))
    if replies[0].starts_with("ok 1 ") {
      expect replies[1] == "refused d out-of-cartons BOARD\n"
    } else {
      expect replies == ["refused 1 out-of-cartons BOARD\n", "ok d cancelled\n"]
    }

    expect counted() == "BOARD 0"
  })
}

test "a delivery's cancel sees a change that's still being saved when it arrives" {
  (change, reply, shelf) = each(
    ("count c BOARD 7", "ok d cancelled\n", "BOARD 7"),
    ("take 1 courier CROKINOLE", "refused d out-of-cartons BOARD\n", "BOARD 2"),
    ("cancel d", "ok d cancelled\n", "BOARD 0"),
  )

  with_shelf(() => {
    _ = ask("bench", "count d BOARD +3")
    set_disk_fault(:slow(200ms))
    replies = tasks.map_index(2, n => {
      wait(100ms * n)
      ask("bench-{n}", [change, "cancel d"][n])
    })

    expect replies[0].starts_with("ok ") and replies[1] == reply and counted() == shelf
  })
}

test "a take is planned again if its carton's delivery is cancelled before it's saved" {
  with_shelf(() => {
    _ = ask("bench", "count d SQUARE +1")
    set_disk_fault(:slow(200ms))
    replies = tasks.map_index(2, n => {
      wait(100ms * n)
      ask("bench-{n}", ["cancel d", "take 1 post HARBOR"][n])
    })

    expect replies[0] == "ok d cancelled\n"
    expect summary(replies[1]) == "800 DOUBLE" and counted() == "SQUARE 0"
  })
}

test "a take is planned again if a cheaper carton arrives before it's saved" {
  with_shelf(() => {
    prepare_for_rush()
    set_disk_fault(:slow(300ms))
    replies = tasks.map_index(2, n => {
      wait(100ms * n)
      ask("bench-{n}", ["count c3 DOUBLE +1", "take 1 post HARBOR"][n])
    })

    expect summary(replies[1]) == "800 DOUBLE" and counted() == "SQUARE 0 DOUBLE 0"
  })
}

test "a take is answered though the counts never stop changing" {
  with_shelf(() => {
    _ = ask("bench", "count c WIDE 1")
    set_disk_fault(:slow(50ms))
    others = ["MAILER", "SMALL", "FLAT", "SQUARE", "DOUBLE", "LONG", "CUBE", "BOARD"]
    replies = tasks.map_index(40, n => {
      wait(40ms * n)
      if n == 3 { return ask("bench", "take 1 post EMPIRES GLASS-CHESS") }
      ask("bench-{n}", "count c{n} {others[n % 8]} {n / 8 % 2}")
    })

    // The bench only waits for a second, and the counts go on for longer.
    expect summary(replies[3]) == "1780 LARGE WIDE"
  })
}

test "the server won't start on data that it can't read" {
  with_shelf(() => {
    prepare_for_rush()
    kill()
    for file in ["state.0", "state.1"] { write_file("shelf/{file}", "not a journal".repeat(20)) }
    result = run_command("--listen 127.0.0.1:8090 --shop shop.json --data shelf")
    expect result.exit_code == 2 and result.stderr.contains("damaged")
  })
}

// The larger of the store's two files, which is the one that it's adding to.
fn journal() -> (Text, List<u8>) {
  files = [0, 1].map(n => ("shelf/state.{n}", read_file_bytes("shelf/state.{n}") else []))
  files.max_by(file => file.1.size) else panic("there are two")
}

// Returns whether the server refuses its data. If it doesn't, it's left running.
fn refuses_to_start() -> Bool {
  since = checkpoint()
  start([])
  wait(1s)
  since.exit_codes() == [2]
}

test "the server won't start on data that lost its end after a crash" {
  with_shelf(() => {
    _ = ask("bench", "count c SQUARE 100")
    for n in 1..=30 { _ = ask("bench", "take t{n} post HARBOR") }
    kill()
    backup = ["shelf/state.0", "shelf/state.1"].map(name => (name, read_file_bytes(name) else []))
    (path, whole) = journal()
    write_file(path, whole[..5070])
    expect refuses_to_start()

    // A copy from before the damage is all that it needs.
    for (name, contents) in backup { write_file(name, contents) }
    expect not refuses_to_start() and counted() == "SQUARE 70"
  })
}

// Each of these changes the count, so it shows if any is lost.
const changes: List<Text> = [
  "count c BOARD 10",
  "take 1 courier CROKINOLE",
  "count d BOARD +20",
  "cancel 1",
  "take 2 courier CROKINOLE*3",
  "cancel d",
]

type Ending = killed | lost_power | stopped

fn Ending.happen(self) {
  match self {
    :killed => kill()
    :lost_power => power_loss()
    :stopped => send_sigterm()
  }
}

test "on data that's cut short, the server has every change that it acknowledged, or won't start" (
  seed: u32,
) {
  set_time_limit(120s)
  var rng = random.new(seed)
  (count, ending) = (each(1..=changes.size), each(Ending.all))
  with_shelf(() => {
    for request in changes[..count] {
      if rng.chance(0.2) {
        ending.happen()
        expect not refuses_to_start()
      }

      expect ask("bench", request).starts_with("ok ")
    }

    before = counted()
    ending.happen()

    // The file is padded. Short cuts are the commonest, and one at the end of a line leaves nothing
    // that looks wrong.
    (path, padded) = journal()
    whole = padded.trim_end()
    var end = whole.size - rng.between(1, rng.between(1, whole.size))
    if rng.chance(0.5) { end = (whole[..end].find_last('\n') else -1) + 1 }
    write_file(path, whole[..end])
    if refuses_to_start() { expect refuses_to_start() } else { expect counted() == before }
  })
}

test "whatever fails, the server starts again, but not without a change that any bench was told of" {
  set_time_limit(120s)
  request = each("count e BOARD +1", "cancel d")
  with_shelf(() => {
    _ = ask("bench", "count d BOARD +3")
    (path, older) = journal()
    replies = simulate(() => ask_together([request, request]))
    power_loss()
    expect not refuses_to_start()

    kill()
    for n in 0..2 { write_file("shelf/state.{n}", []) }
    write_file(path, older)
    if replies.any(reply => reply.starts_with("ok ")) { expect refuses_to_start() }
  })
}

test "a repeat that's acknowledged first can't be lost unnoticed either" {
  with_shelf(() => {
    (path, older) = journal()
    set_disk_fault(:slow(600ms))
    _ = tasks.map_index(2, n => {
      wait(700ms * n)
      reply = ask("bench-{n}", "count d BOARD +3")
      if n == 1 {
        power_loss()
        expect reply == "ok d carton BOARD left 3\n"
      }
    })

    set_disk_fault(:ok)
    write_file(path, older)
    expect refuses_to_start()
  })
}

test "a folder with no watermark opens, and has one from then on" {
  with_shelf(() => {
    (path, older) = journal()
    _ = ask("bench", "count d BOARD +3")
    kill()
    remove_file("shelf/watermark")
    expect not refuses_to_start() and counted() == "BOARD 3"

    kill()
    for n in 0..2 { write_file("shelf/state.{n}", []) }
    write_file(path, older)
    expect refuses_to_start()
  })
}

test "a watermark that's cut short is damage, but one that a power failure could tear isn't" {
  with_shelf(() => {
    _ = ask("bench", "count d BOARD +3")
    kill()
    note = read_file("shelf/watermark") else panic("a change was noted")
    write_file("shelf/watermark", note[..each(0, 19, note.size - 1)])
    expect refuses_to_start()

    write_file("shelf/watermark", "1{note[1..]}")
    expect not refuses_to_start() and counted() == "BOARD 3"
  })
}

// A clerk keeps the counts on paper, from nothing but the requests and their replies.
test "the shelf always shows what a clerk who hears every reply would have" (seed: u32) {
  file = json.decode_strict<ShopFile>(shop_json)
  var rng = random.new(seed), counts = Map<Text, Size>()
  var done = Map<Text, (Text, Text)>(), held = Map<Text, List<Text>>(), cancelled = Set<Text>()

  // The deliveries that are part of a count: those since its stocktake that haven't been cancelled.
  var delivered = Map<Text, (Text, Int)>()
  with_shelf(() => {
    for _ in 0..40 {
      reference = "r{rng.below(25)}"
      slip = bench.Slip { ..bench.any_slip(file, rng.between(1, 3), edit rng), reference }
      (code, number) = (file.cartons[rng.below(file.cartons.size)].code, rng.below(3))
      request: Text = match rng.below(5) {
        0 => "cancel {reference}"
        1 if done.get(reference) is some(earlier) => earlier.0
        1 => "count {reference} {code} {number}"
        2 => "count {reference} {code} +{number}"
        else => "take{slip.request().trim_prefix("pack")}"
      }

      reply = ask("bench", request)
      if request.starts_with("cancel") {
        is_known = done.get(reference) is some(earlier)
          and (earlier.0.starts_with("take") or earlier.0.contains("+"))
        if not is_known {
          expect reply == "refused {reference} unknown-order\n"
        } else if delivered.get(reference) is some((carton, size)) and counts[carton] < size {
          expect reply == "refused {reference} out-of-cartons {carton}\n"
        } else {
          expect reply == "ok {reference} cancelled\n"
          cancelled.add(reference)
          if delivered.swap_remove(reference) is some((carton, size)) { counts[carton] -= size }
          for carton in held.swap_remove(reference) else [] {
            if edit counts.get(carton) is some(left) { left += 1 }
          }
        }
      } else if done.get(reference) is some(earlier) {
        // Two drawn takes may list the same games differently, so only an exact repeat is judged.
        is_cancelled = cancelled.has(reference)
        if request == earlier.0 {
          expect reply == if is_cancelled { "refused {reference} cancelled\n" } else { earlier.1 }
        }
      } else if request.starts_with("count") {
        counts[code] = number + if request.contains("+") { counts.get(code) else 0 } else { 0 }
        done[reference] = (request, reply)
        if request.contains("+") {
          delivered[reference] = (code, number)
        } else {
          delivered.retain((_, delivery) => delivery.0 != code)
        }
      } else if reply.contains(" out-of-cartons ") {
        expect not bench.has_a_carton_each(slip.games, file.cartons, slip.method, counts)
      } else if bench.check(file, slip, reply) is not none {
        cartons = summary(reply).words().list()[1..].map(word => Text(word))
        for carton in cartons {
          if edit counts.get(carton) is some(left) {
            expect left > 0
            left -= 1
          }
        }

        (done[reference], held[reference]) = ((request, reply), cartons)
      }

      on_paper = file.cartons.filter_map(carton => "{carton.code} {try counts.get(carton.code)}")
      expect counted() == on_paper.join(" ")
    }
  })
}

type Entry = stocktake(Int) | delivery(Int) | taken(Int) | put_back(Int) | struck_out

// Adds up a day book for one carton from the top, as rule 11 says.
fn balance(book: [Entry]) -> Int {
  var left = 0
  for entry in book {
    match entry {
      :stocktake(number) => left = number
      :delivery(number) | :put_back(number) => left += number
      :taken(number) => left -= number
      :struck_out => {}
    }
  }

  left
}

// With one carton and small numbers, most cancels meet a later stocktake or take.
test "a count is always what the day book gives, with cancelled deliveries struck out" (seed: u32) {
  var rng = random.new(seed), book: List<Entry> = [:stocktake(0)], returned = Set<Int>()
  with_shelf(() => {
    _ = ask("bench", "count 0 BOARD 0")
    for _ in 0..40 {
      // A request's reference is its line in the book.
      (line, number) = (book.size, rng.below(4))
      match rng.below(8) {
        0 => {
          _ = ask("bench", "count {line} BOARD {number}")
          book.push(:stocktake(number))
        }

        1 | 2 => {
          _ = ask("bench", "count {line} BOARD +{number}")
          book.push(:delivery(number))
        }

        3 | 4 => {
          reply = ask("bench", "take {line} courier CROKINOLE*{number + 1}")
          expect reply.starts_with("ok ") == (balance(book) > number)
          if reply.starts_with("ok ") { book.push(:taken(number + 1)) }
        }

        else => {
          at = max(line - 1 - rng.below(5), 0)
          var amended = copy book, expected = "ok {at} cancelled\n"
          match book[at] {
            :stocktake(_) | :put_back(_) => expected = "refused {at} unknown-order\n"
            :taken(cartons) => if returned.add(at) { amended.push(:put_back(cartons)) }
            :delivery(_) | :struck_out => amended[at] = :struck_out
          }

          if balance(amended) < 0 {
            expected = "refused {at} out-of-cartons BOARD\n"
          } else {
            book = amended
          }

          expect ask("bench", "cancel {at}") == expected
        }
      }

      expect counted() == "BOARD {balance(book)}"
    }
  })
}
