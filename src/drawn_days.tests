// Drawn days at the real server, whose counts are checked against two models after each request.
import random
import server/scenarios
import ./benches { ask, counted, summary }
import ./main { with_shelf }
import /test/support/bench
import /test/support/shops { sample_file }

with scenarios

// A clerk keeps the counts on paper, from nothing but the requests and their replies.
test "the shelf always shows what a clerk who hears every reply would have" (seed: u32) {
  file = sample_file()
  var rng = random.new(seed), counts = Map<Text, Size>()
  var done = Map<Text, (Text, Text)>(), held = Map<Text, List<Text>>(), cancelled = Set<Text>()

  // The deliveries that are part of a count: those since its stocktake that haven't been cancelled.
  var delivered = Map<Text, (Text, Int)>()
  with_shelf(() => {
    for _ in 0..40 {
      reference = "r{rng.below(25)}"
      slip = bench.Slip { ..bench.any_slip(file, rng.between(1, 3), edit rng), reference }
      (code, number) = (file.cartons[rng.below(file.cartons.size)].code, rng.below(3))
      request: Text = match rng.below(5) {
        0 => "cancel {reference}"
        1 if done.get(reference) is some(earlier) => earlier.0
        1 => "count {reference} {code} {number}"
        2 => "count {reference} {code} +{number}"
        else => "take{slip.request().trim_prefix("pack")}"
      }

      reply = ask("bench", request)
      if request.starts_with("cancel") {
        is_known = done.get(reference) is some(earlier)
          and (earlier.0.starts_with("take") or earlier.0.contains("+"))
        if not is_known {
          expect reply == "refused {reference} unknown-order\n"
        } else if delivered.get(reference) is some((carton, size)) and counts[carton] < size {
          expect reply == "refused {reference} out-of-cartons {carton}\n"
        } else {
          expect reply == "ok {reference} cancelled\n"
          cancelled.add(reference)
          if delivered.swap_remove(reference) is some((carton, size)) { counts[carton] -= size }
          for carton in held.swap_remove(reference) else [] {
            if edit counts.get(carton) is some(left) { left += 1 }
          }
        }
      } else if done.get(reference) is some(earlier) {
        // Two drawn takes may list the same games differently, so only an exact repeat is judged.
        is_cancelled = cancelled.has(reference)
        if request == earlier.0 {
          expect reply == if is_cancelled { "refused {reference} cancelled\n" } else { earlier.1 }
        }
      } else if request.starts_with("count") {
        counts[code] = number + if request.contains("+") { counts.get(code) else 0 } else { 0 }
        done[reference] = (request, reply)
        if request.contains("+") {
          delivered[reference] = (code, number)
        } else {
          delivered.retain((_, delivery) => delivery.0 != code)
        }
      } else if reply.contains(" out-of-cartons ") {
        expect not bench.has_a_carton_each(slip.games, file.cartons, slip.method, counts)
      } else if bench.check(file, slip, reply) is not none {
        cartons = summary(reply).words().list()[1..].map(word => Text(word))
        for carton in cartons {
          if edit counts.get(carton) is some(left) {
            expect left > 0
            left -= 1
          }
        }

        (done[reference], held[reference]) = ((request, reply), cartons)
      }

      on_paper = file.cartons.filter_map(carton => "{carton.code} {try counts.get(carton.code)}")
      expect counted() == on_paper.join(" ")
    }
  })
}

type Entry = stocktake(Int) | delivery(Int) | taken(Int) | put_back(Int) | struck_out

// Adds up a day book for one carton from the top, as rule 11 says.
fn balance(book: [Entry]) -> Int {
  var left = 0
  for entry in book {
    match entry {
      :stocktake(number) => left = number
      :delivery(number) | :put_back(number) => left += number
      :taken(number) => left -= number
      :struck_out => {}
    }
  }

  left
}

// With one carton and small numbers, most cancels meet a later stocktake or take.
test "a count is always what the day book gives, with cancelled deliveries struck out" (seed: u32) {
  var rng = random.new(seed), book: List<Entry> = [:stocktake(0)], returned = Set<Int>()
  with_shelf(() => {
    _ = ask("bench", "count 0 BOARD 0")
    for _ in 0..40 {
      // A request's reference is its line in the book.
      (line, number) = (book.size, rng.below(4))
      match rng.below(8) {
        0 => {
          _ = ask("bench", "count {line} BOARD {number}")
          book.push(:stocktake(number))
        }

        1 | 2 => {
          _ = ask("bench", "count {line} BOARD +{number}")
          book.push(:delivery(number))
        }

        3 | 4 => {
          reply = ask("bench", "take {line} courier CROKINOLE*{number + 1}")
          expect reply.starts_with("ok ") == (balance(book) > number)
          if reply.starts_with("ok ") { book.push(:taken(number + 1)) }
        }

        else => {
          at = max(line - 1 - rng.below(5), 0)
          var amended = copy book, expected = "ok {at} cancelled\n"
          match book[at] {
            :stocktake(_) | :put_back(_) => expected = "refused {at} unknown-order\n"
            :taken(cartons) => if returned.add(at) { amended.push(:put_back(cartons)) }
            :delivery(_) | :struck_out => amended[at] = :struck_out
          }

          if balance(amended) < 0 {
            expected = "refused {at} out-of-cartons BOARD\n"
          } else {
            book = amended
          }

          expect ask("bench", "cancel {at}") == expected
        }
      }

      expect counted() == "BOARD {balance(book)}"
    }
  })
}
