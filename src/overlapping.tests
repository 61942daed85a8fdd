// What the real server does with requests that overlap, and when things fail meanwhile.
import server/scenarios { power_loss, set_disk_fault, start }
import ./benches { ask, ask_during, ask_together, counted, staggered, summary }
import ./main { with_shelf }

with scenarios

// Each order's best plan depends on what the others have taken.
const rush: List<Text> = [
  "take 1 post HARBOR",
  "take 1 post HARBOR",
  "take 2 post HARBOR",
  "take 3 post HARBOR",
  "cancel 0",
  "count c3 DOUBLE +1",
]

fn prepare_for_rush() {
  for request in ["count c1 SQUARE 1", "count c2 DOUBLE 0", "take 0 post HARBOR"] {
    expect ask("bench", request).starts_with("ok ")
  }
}

// What the rush gives if it comes in this order, worked out by hand: each reply's first line, and
// then the counts.
fn one_at_a_time(sequence: [Int]) -> List<Text> {
  var squares = 0, doubles = 0, seen = List.filled(rush.size, Text())
  for at in sequence {
    if at == 4 {
      (squares, seen[at]) = (squares + 1, "ok 0 cancelled")
    } else if at == 5 {
      (doubles, seen[at]) = (doubles + 1, "ok c3 carton DOUBLE left 1")
    } else if at < 2 and seen[1 - at] != "" {
      seen[at] = seen[1 - at]
    } else {
      cents = if squares > 0 { 475 } else if doubles > 0 { 800 } else { 845 }
      if cents == 475 { squares -= 1 }
      if cents == 800 { doubles -= 1 }
      seen[at] = "ok {max(at, 1)} parcels 1 cents {cents}"
    }
  }

  seen + ["SQUARE {squares} DOUBLE {doubles}"]
}

fn could_come_one_at_a_time(replies: [Text]) -> Bool {
  seen = replies.map(reply => Text(reply.cut('\n').0)) + [counted()]
  var sequences: List<List<Int>> = [[]]
  for next in 0..rush.size {
    sequences = sequences.flat_map(
      so_far => List.filled_by(next + 1, at => so_far[..at] + [next] + so_far[at..])
    )
  }

  sequences.any(sequence => one_at_a_time(sequence) == seen)
}

test "requests that overlap act as if they came one at a time" {
  set_time_limit(120s)
  with_shelf(() => {
    prepare_for_rush()
    expect could_come_one_at_a_time(simulate(only: [], () => ask_together(rush)))
  })
}

test "whatever fails, what was acknowledged stays, and asking again does nothing twice" {
  set_time_limit(120s)
  with_shelf(() => {
    prepare_for_rush()
    first = simulate(() => ask_together(rush))

    // New benches ask, since a late reply may still be on its way to the old ones.
    again = rush.map(request => ask("clerk", request))
    for n, reply in first {
      if reply.starts_with("ok ") { expect again[n] == reply }
    }

    power_loss()
    start([])
    expect could_come_one_at_a_time(again)
  })
}

test "a delivery is struck out once, whatever fails and whoever else cancels it" {
  set_time_limit(120s)
  with_shelf(() => {
    _ = ask("bench", "count c BOARD 10")
    _ = ask("bench", "count d BOARD +3")
    first = simulate(() => ask_together(["cancel d", "cancel d", "count d BOARD +3", "cancel d"]))
    power_loss()
    start([])
    if first.has("ok d cancelled\n") or first.has("refused d cancelled\n") {
      expect counted() == "BOARD 10"
    }

    expect ask("clerk", "cancel d") == "ok d cancelled\n" and counted() == "BOARD 10"
  })
}

test "a delivery's last carton is either taken or struck out, and never both" {
  set_time_limit(120s)
  with_shelf(() => {
    _ = ask("bench", "count d BOARD +1")
    replies = simulate(only: [], () => ask_together(["take 1 courier CROKINOLE", "cancel d"]))
    if replies[0].starts_with("ok 1 ") {
      expect replies[1] == "refused d out-of-cartons BOARD\n"
    } else {
      expect replies == ["refused 1 out-of-cartons BOARD\n", "ok d cancelled\n"]
    }

    expect counted() == "BOARD 0"
  })
}

test "a delivery's cancel sees a change that's still being saved when it arrives" {
  (change, reply, shelf) = each(
    ("count c BOARD 7", "ok d cancelled\n", "BOARD 7"),
    ("take 1 courier CROKINOLE", "refused d out-of-cartons BOARD\n", "BOARD 2"),
    ("cancel d", "ok d cancelled\n", "BOARD 0"),
  )

  with_shelf(() => {
    _ = ask("bench", "count d BOARD +3")
    set_disk_fault(:slow(200ms))
    replies = ask_during(change, "cancel d")
    expect replies[0].starts_with("ok ") and replies[1] == reply and counted() == shelf
  })
}

test "a take is planned again if its carton's delivery is cancelled before it's saved" {
  with_shelf(() => {
    _ = ask("bench", "count d SQUARE +1")
    set_disk_fault(:slow(200ms))
    replies = ask_during("cancel d", "take 1 post HARBOR")
    expect replies[0] == "ok d cancelled\n"
    expect summary(replies[1]) == "800 DOUBLE" and counted() == "SQUARE 0"
  })
}

test "a take is planned again if a cheaper carton arrives before it's saved" {
  with_shelf(() => {
    prepare_for_rush()
    set_disk_fault(:slow(300ms))
    replies = ask_during("count c3 DOUBLE +1", "take 1 post HARBOR")
    expect summary(replies[1]) == "800 DOUBLE" and counted() == "SQUARE 0 DOUBLE 0"
  })
}

test "a take is answered though the counts never stop changing" {
  with_shelf(() => {
    _ = ask("bench", "count c WIDE 1")
    set_disk_fault(:slow(50ms))
    others = ["MAILER", "SMALL", "FLAT", "SQUARE", "DOUBLE", "LONG", "CUBE", "BOARD"]
    replies = staggered(40ms, 40, n => {
      if n == 3 { return ask("bench", "take 1 post EMPIRES GLASS-CHESS") }
      ask("bench-{n}", "count c{n} {others[n % 8]} {n / 8 % 2}")
    })

    // The bench only waits for a second, and the counts go on for longer.
    expect summary(replies[3]) == "1780 LARGE WIDE"
  })
}
