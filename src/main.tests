// These tests run the real main on a simulated network and clock. So do those in storeroom.tests,
// overlapping.tests, drawn_days.tests and watermark.tests, which start it with `with_shelf`.
import random
import tasks
import server/scenarios { checkpoint, run_command, send_sigterm, start }
import ./benches { ask, counted }
import /test/support/bench
import /test/support/shops { sample_file, shop_json }

with scenarios

fn with_server(scenario: fn()) {
  scenarios.run(
    main,
    settings: ["--listen", "127.0.0.1:8090", "--shop", "shop.json"],
    files: [("shop.json", shop_json)],
    scenario,
  )
}

pub fn with_shelf(scenario: fn()) {
  scenarios.run(
    main,
    settings: ["--listen", "127.0.0.1:8090", "--shop", "shop.json", "--data", "shelf"],
    files: [("shop.json", shop_json)],
    scenario,
  )
}

test "the reply names the carton and says where each game goes" {
  with_server(() => {
    expect ask("bench", "pack 1042 locker HARBOR RAILWAYS\n") == """
      ok 1042 parcels 1 cents 504
      parcel 1 carton DOUBLE rate B grams 3180 cents 504
      place 1 RAILWAYS flat at 12,12,12 size 298x298x80 on floor
      place 2 HARBOR flat at 12,12,92 size 296x296x72 on 1

      """
  })
}

test "the order in README.md gets the reply that it shows" {
  with_server(() => {
    expect ask("bench", "pack 1043 courier PLAYMAT SONGBIRD SPIES\n") == """
      ok 1043 parcels 2 cents 1575
      parcel 1 carton DOUBLE rate 5kg grams 3130 cents 795
      place 1 SONGBIRD flat at 12,12,12 size 296x296x78 on floor
      place 2 SPIES flat at 12,12,90 size 230x160x55 on 1
      parcel 2 carton LONG rate 5kg grams 950 cents 780
      place 1 PLAYMAT flat at 15,15,15 size 630x75x75 on floor

      """
  })
}

test "the count and the takes in README.md get the replies that it shows" {
  with_shelf(() => {
    requests = ["count c1 SQUARE 1", "take 1044 post HARBOR", "take 1045 post HARBOR"]
    expect requests.map(request => ask("bench", request)).join("") == """
      ok c1 carton SQUARE left 1
      ok 1044 parcels 1 cents 475
      parcel 1 carton SQUARE rate small grams 1590 cents 475
      place 1 HARBOR flat at 15,15,15 size 296x296x72 on floor
      ok 1045 parcels 1 cents 800
      parcel 1 carton DOUBLE rate medium grams 1680 cents 800
      place 1 HARBOR flat at 12,12,12 size 296x296x72 on floor

      """
  })
}

test "the text that comes back for a drawn order keeps every rule" (seed: u32) {
  file = sample_file()
  var rng = random.new(seed)
  slips = List.filled_by(6, n => bench.any_slip(file, n + 1, edit rng))
  with_server(() => {
    for slip in slips {
      expect bench.check(file, slip, ask("bench", slip.request())) succeeds
    }
  })
}

test "a refusal names the order and says why" {
  with_server(() => {
    expect ask("bench", "pack 1 post") == "refused 1 bad-request\n"
    expect ask("bench", "pack 2 post CARDS LUDO") == "refused 2 unknown-game LUDO\n"
    expect ask("bench", "pack 3 post CARDS*101") == "refused 3 too-many-games 100\n"
    expect ask("bench", "pack 4 pigeon CARDS") == "refused 4 unknown-method pigeon\n"
    expect ask("bench", "pack 5 locker CARDS PLAYMAT") == "refused 5 no-carton PLAYMAT\n"
  })
}

test "a well-formed order is refused for its first fault from the left" {
  (words, reason) = each(
    ("pigeon LUDO", "unknown-method pigeon"),
    ("post LUDO CARDS*101", "unknown-game LUDO"),
    ("post LUDO*101", "unknown-game LUDO"),
    ("post CARDS*101 LUDO", "too-many-games 100"),
    ("pigeon LUDO **", "bad-request"),
    // A quantity that's too long to read is noticed before its own code is looked up.
    ("post LUDO*9223372036854775807", "unknown-game LUDO"),
    ("post LUDO*9223372036854775808", "too-many-games 100"),
    ("post LUDO CARDS*9223372036854775808", "unknown-game LUDO"),
  )
  with_shelf(() => {
    expect ask("bench", "pack 5001 {words}") == "refused 5001 {reason}\n"
  })
}

test "a datagram that isn't a request gets no reply" {
  with_server(() => {
    expect ask("bench", "refused 1 bad-request\n") == ""
    expect ask("bench", "pack 1 post CARDS").starts_with("ok 1 ")
  })
}

test "a bench that lost its reply gets the same plan again" {
  with_server(() => {
    request = "pack 7 courier HARBOR*2 SPIES CARDS*3 TOWER"
    first = ask("bench", request)
    expect first.starts_with("ok 7 ") and ask("bench", request) == first
  })
}

test "benches that ask at once each get their own order's plan" {
  with_server(() => {
    requests = List.filled_by(3, n => "pack {n % 2} post DUEL*{n + 1}")
    alone = requests.map(request => ask("bench", request))
    together = simulate(only: [], () => tasks.map_index(3, n => ask("bench-{n}", requests[n])))
    expect together == alone and alone.all(reply => reply.starts_with("ok "))
  })
}

test "a bench is told if the system won't send its plan" {
  with_server(() => {
    Udp.reply.answer_next(:refused)
    expect ask("bench", "pack 1 post CARDS") == "refused 1 server-error\n"
  })
}

test "the server won't start with a bad shop file, and says what's wrong" {
  (good, bad, complaint) = each(
    (`"DUEL"`, `"CARDS"`, "twice"),
    (`"DUEL"`, `"THE DUEL"`, "no space"),
    (`"MAILER"`, `"SMALL"`, "twice"),
    (`"padding": 10`, `"padding": 30`, "no room"),
    (`"length": 246`, `"length": 239`, "larger than its outside"),
    (`"length": 203`, `"length": 0`, "length"),
    (`"must_lie_flat": true`, `"must_lay_flat": true`, "must_l"),
  )
  scenarios.run(
    main,
    autostart: false,
    files: [("shop.json", shop_json.replace(good, bad))],
    () => {
      result = run_command("--listen 127.0.0.1:8090 --shop shop.json")
      expect result.exit_code == 2 and result.stderr.contains(complaint)
    },
  )
}

test "SIGTERM stops the server at once" {
  with_server(() => {
    since = checkpoint()
    send_sigterm()
    expect since.exit_codes() == [0] and checkpoint().at - since.at < 1000
  })
}

test "SIGTERM stops a server that has a shelf at once" {
  with_shelf(() => {
    _ = ask("bench", "count c1 WIDE 2")
    since = checkpoint()
    send_sigterm()
    expect since.exit_codes() == [0] and checkpoint().at - since.at < 1000
    start([])
    expect counted() == "WIDE 2"
  })
}

test "without a data folder, only pack is answered" {
  with_server(() => {
    for request in ["count 1 CUBE 1", "shelf 1", "take 1 post CARDS", "cancel 1"] {
      expect ask("bench", request) == "refused 1 no-shelf\n"
    }
  })
}
