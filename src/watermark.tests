// What the real server does with a data folder that's damaged, or has lost its end.
import random
import server/scenarios {
  checkpoint, kill, power_loss, read_file, read_file_bytes, remove_file, run_command, send_sigterm,
  set_disk_fault, start, wait, write_file,
}
import ./benches { ask, ask_together, counted, record_stocktakes, staggered }
import ./main { with_shelf }
import ./samples { no_cartons }

with scenarios

test "the server won't start on data that it can't read" {
  with_shelf(() => {
    for request in ["count c1 SQUARE 1", "count c2 DOUBLE 0", "take 0 post HARBOR"] {
      expect ask("bench", request).starts_with("ok ")
    }

    kill()
    for file in store_files() { write_file(file.path, "not a journal".repeat(20)) }
    result = run_command("--listen 127.0.0.1:8090 --shop shop.json --data shelf")
    expect result.exit_code == 2 and result.stderr.contains("damaged")
  })
}

// One of the store's two files, as it was when it was read.
type Snapshot { path: Text, bytes: List<u8> }

fn store_files() -> List<Snapshot> {
  ["shelf/state.0", "shelf/state.1"].map(path => Snapshot {
    path,
    bytes: read_file_bytes(path) else [],
  })
}

// The larger file is the one that the store is adding to.
fn journal() -> Snapshot {
  store_files().max_by(file => file.bytes.size) else panic("there are two")
}

// Loses every change since this copy of the journal, and leaves the watermark as it is.
fn roll_back_to(older: Snapshot) {
  for file in store_files() { write_file(file.path, []) }
  write_file(older.path, older.bytes)
}

// Returns whether the server refuses its data. If it doesn't, it's left running.
fn refuses_to_start() -> Bool {
  since = checkpoint()
  start([])
  wait(1s)
  since.exit_codes() == [2]
}

test "the server won't start on data that lost its end after a crash" {
  with_shelf(() => {
    _ = ask("bench", "count c SQUARE 100")
    for n in 1..=30 { _ = ask("bench", "take t{n} post HARBOR") }
    kill()
    (backup, whole) = (store_files(), journal())
    write_file(whole.path, whole.bytes[..5070])
    expect refuses_to_start()

    // A copy from before the damage is all that it needs.
    for file in backup { write_file(file.path, file.bytes) }
    expect not refuses_to_start() and counted() == "SQUARE 70"
  })
}

// Each of these changes the count, so it shows if any is lost.
const changes: List<Text> = [
  "count c BOARD 10",
  "take 1 courier CROKINOLE",
  "count d BOARD +20",
  "cancel 1",
  "take 2 courier CROKINOLE*3",
  "cancel d",
]

type Ending = killed | lost_power | stopped

fn Ending.happen(self) {
  match self {
    :killed => kill()
    :lost_power => power_loss()
    :stopped => send_sigterm()
  }
}

test "on data that's cut short, the server has every change that it acknowledged, or won't start" (
  seed: u32,
) {
  set_time_limit(120s)
  var rng = random.new(seed)
  (count, ending) = (each(1..=changes.size), each(Ending.all))
  with_shelf(() => {
    for request in changes[..count] {
      if rng.chance(0.2) {
        ending.happen()
        expect not refuses_to_start()
      }

      expect ask("bench", request).starts_with("ok ")
    }

    before = counted()
    ending.happen()

    // The file is padded. Short cuts are the commonest, and one at the end of a line leaves nothing
    // that looks wrong.
    padded = journal()
    whole = padded.bytes.trim_end()
    var end = whole.size - rng.between(1, rng.between(1, whole.size))
    if rng.chance(0.5) { end = (whole[..end].find_last('\n') else -1) + 1 }
    write_file(padded.path, whole[..end])

    // A start that's refused mustn't tidy the damage away, so that a second one would accept it.
    was_refused = refuses_to_start()
    if was_refused {
      is_refused_again = refuses_to_start()
      expect is_refused_again
    } else {
      expect counted() == before
    }
  })
}

test "whatever fails, the server starts again, but not without a change that any bench was told of" {
  set_time_limit(120s)
  request = each("count e BOARD +1", "cancel d")
  with_shelf(() => {
    _ = ask("bench", "count d BOARD +3")
    older = journal()
    replies = simulate(() => ask_together([request, request]))
    power_loss()
    expect not refuses_to_start()

    kill()
    roll_back_to(older)
    if replies.any(reply => reply.starts_with("ok ")) { expect refuses_to_start() }
  })
}

test "a repeat that's acknowledged first can't be lost unnoticed either" {
  with_shelf(() => {
    older = journal()
    set_disk_fault(:slow(600ms))
    _ = staggered(700ms, 2, n => {
      reply = ask("bench-{n}", "count d BOARD +3")
      if n == 1 {
        power_loss()
        expect reply == "ok d carton BOARD left 3\n"
      }

      reply
    })

    set_disk_fault(:ok)
    roll_back_to(older)
    expect refuses_to_start()
  })
}

test "a folder with no watermark opens, and has one from then on" {
  with_shelf(() => {
    older = journal()
    _ = ask("bench", "count d BOARD +3")
    kill()
    remove_file("shelf/watermark")
    expect not refuses_to_start() and counted() == "BOARD 3"

    kill()
    roll_back_to(older)
    expect refuses_to_start()
  })
}

test "a watermark that's cut short is damage, but one that a power failure could tear isn't" {
  with_shelf(() => {
    _ = ask("bench", "count d BOARD +3")
    kill()
    note = read_file("shelf/watermark") else panic("a change was noted")
    write_file("shelf/watermark", note[..each(0, 19, note.size - 1)])
    expect refuses_to_start()

    write_file("shelf/watermark", "1{note[1..]}")
    expect not refuses_to_start() and counted() == "BOARD 3"
  })
}

test "a take and the counts outlast a watermark that's cut short, then garbled, then removed" {
  plan = """
    ok 5004 parcels 1 cents 845
    parcel 1 carton WIDE rate medium grams 3320 cents 845
    place 1 TYCOON flat at 26,42,15 size 400x267x51 on floor
    place 2 DUEL flat at 15,15,66 size 203x203x51 on 1
    place 3 SPIES flat at 218,15,66 size 230x160x55 on 1
    place 4 SPIES flat at 218,175,66 size 230x160x55 on 1

    """
  with_shelf(() => {
    record_stocktakes("{no_cartons} WIDE 1")
    expect ask("bench", "take 5004 post DUEL SPIES*2 TYCOON") == plan and counted() == no_cartons
    record_stocktakes("CUBE 20")
    kill()
    note = read_file("shelf/watermark") else panic("a change was noted")
    write_file("shelf/watermark", note[..10])
    expect refuses_to_start()

    for is_removed in [false, true] {
      if is_removed {
        remove_file("shelf/watermark")
      } else {
        write_file("shelf/watermark", "x".repeat(29))
      }

      expect not refuses_to_start() and counted() == no_cartons.replace("CUBE 0", "CUBE 20")
      expect ask("bench", "take 5004 post TYCOON SPIES DUEL SPIES") == plan
      kill()
    }
  })
}
