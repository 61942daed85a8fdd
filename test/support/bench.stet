// A packing bench that trusts nothing. It has the shop file, and checks the text of a reply against
// NOTES.md and README.md. It reads the fields of the server's types, and calls none of its code.
import random
import /src/geometry { Extent }
import /src/shop { Carton, Game, Method, Rate, ShopFile }

// What was ordered. `games` has an entry for each copy.
pub data Slip { reference: Text, method: Method, games: List<Game> }

// What's wrong with a reply.
pub data Complaint { about: Text }

fn insist(is_so: Bool, about: Str) {
  if not is_so { fail Complaint { about } }
}

pub fn any_slip(file: ShopFile, count: Int, edit rng: random.Rng) -> Slip {
  kinds = rng.sample(file.games, rng.between(1, file.games.size))
  Slip {
    reference: "#{rng.below(10_000)}",
    method: file.methods[rng.below(file.methods.size)],
    games: List.filled_by(count, _ => kinds[rng.below(kinds.size)]),
  }
}

// Copies that are side by side become `CODE*QUANTITY`, so a code may be both counted and repeated.
pub fn Slip.request(self) -> Text {
  var request = "pack {@reference} {@method.code}"
  for run in @games.chunks_by(game => game.code) {
    request.add(if run.size == 1 { " {run[0].code}" } else { " {run[0].code}*{run.size}" })
  }

  request
}

fn sides(size: Extent) -> List<Int> { [size.length, size.width, size.height] }

fn goes_in(box: [Int], space: [Int], may_tip: Bool) -> Bool {
  turnable = if may_tip { 3 } else { 2 }
  (edges, gaps) =
    (box[..turnable].sorted() + box[turnable..], space[..turnable].sorted() + space[turnable..])
  edges[0] <= gaps[0] and edges[1] <= gaps[1] and edges[2] <= gaps[2]
}

// The rates that take this carton with these games in it.
pub fn rates_for(method: Method, carton: Carton, games: [Game]) -> List<Rate> {
  grams = carton.grams + games.sum(game => game.grams)
  method.rates.filter(
    rate => grams <= min(carton.max_grams, rate.max_grams)
      and goes_in(sides(carton.outside), sides(rate.max_size), may_tip: false)
  )
}

fn can_go_alone(game: Game, cartons: [Carton], method: Method) -> Bool {
  cartons.any(carton => {
    room = sides(carton.inside).map(side => side - 2 * carton.padding)
    goes_in(sides(game.size), room, may_tip: not game.must_lie_flat)
      and not rates_for(method, carton, [game]).is_empty()
  })
}

// Whether the shelf has a separate carton for each game. By Hall's theorem it does, unless some set
// of cartons is outnumbered by the games that can go in no others. This tries every set.
pub fn has_a_carton_each(
  games: [Game],
  cartons: [Carton],
  method: Method,
  counts: Map<Text, Size>,
) -> Bool {
  for set in 0..1 << cartons.size {
    var supply = 0, others = List<Carton>()
    for at, carton in cartons {
      if (set >> at) & 1 == 1 {
        supply += counts.get(carton.code) else games.size
      } else {
        others.push(carton)
      }
    }

    if games.count(game => not can_go_alone(game, others, method)) > supply { return false }
  }

  true
}

// A game in the carton. `beneath` has every step that it presses on, directly or through others.
data Packed { game: Game, low: List<Int>, high: List<Int>, beneath: Set<Int>, load: Int = 0 }

fn Packed.overlap(self, other: Packed, axis: Int) -> Int {
  max(0, min(@high[axis], other.high[axis]) - max(@low[axis], other.low[axis]))
}

fn words(line: Str) -> List<Str> { line.split(' ').list() }

fn read_triple(word: Str, separator: u8) -> List<Int> {
  numbers = word.split(separator).filter_map(part => part.to_int())
  insist(numbers.size == 3 and numbers.map(n => "{n}").join("{Char(separator)}") == word, "form")
  insist(numbers.all(n => 0 <= n <= 10_000), "form")
  numbers
}

// Does what a `place` line says.
fn place(line: Str, file: ShopFile, carton: Carton, edit packed: List<Packed>) {
  ["place", step, code, pose, "at", corner, "size", extent, "on", supports] = words(line)
    else fail Complaint { about: "form" }
  insist(step == "{packed.size + 1}", "numbering")
  game = file.games.first_where(each => each.code == code) else fail Complaint { about: "copies" }
  (low, size) = (read_triple(corner, ','), read_triple(extent, 'x'))
  insist(size.sorted() == sides(game.size).sorted(), "size")
  insist(pose == if size[2] == game.size.height { "flat" } else { "standing" }, "pose")
  insist(pose == "flat" or not game.must_lie_flat, "lying flat")

  high = List.filled_by(3, axis => low[axis] + size[axis])
  for axis, side in sides(carton.inside) {
    insist(carton.padding <= low[axis] and high[axis] <= side - carton.padding, "padding")
  }

  var next = Packed { game, low, high, beneath: Set() }, on = List<Text>(), held_area = 0
  for index, other in packed {
    area = next.overlap(other, 0) * next.overlap(other, 1)
    insist(area == 0 or other.high[2] <= low[2], "in the way")
    if area > 0 and other.high[2] == low[2] {
      held_area += area
      on.push("{index + 1}")
      next.beneath.add(index)
      next.beneath.add_all(other.beneath)
    }
  }

  is_on_floor = low[2] == carton.padding
  insist(is_on_floor or held_area * 100 >= size[0] * size[1] * 75, "unsteady")
  insist(supports == if is_on_floor { "floor" } else { on.join(",") }, "supports")
  for index in next.beneath {
    packed[index].load += game.grams
    insist(packed[index].load <= packed[index].game.max_load_grams, "crushed")
  }

  packed.push(next)
}

// Packs the parcel whose lines these are. Returns its games and its price.
fn pack(lines: [Str], number: Int, file: ShopFile, method: Method) -> (List<Game>, Int) {
  ["parcel", label, "carton", box, "rate", band, "grams", grams, "cents", cents] = words(lines[0])
    else fail Complaint { about: "form" }
  insist(label == "{number}", "numbering")
  carton = file.cartons.first_where(each => each.code == box)
    else fail Complaint { about: "carton" }

  var packed = List<Packed>()
  for line in lines[1..] { place(line, file, carton, edit packed) }
  games = packed.map(each => each.game)
  insist(not games.is_empty(), "empty")
  insist(grams == "{carton.grams + games.sum(game => game.grams)}", "weight")

  rates = rates_for(method, carton, games)
  rate = rates.first_where(each => each.code == band) else fail Complaint { about: "rate" }
  insist(rates.all(other => rate.cents <= other.cents), "dearer rate")
  insist(cents == "{carton.cents + rate.cents}", "price")
  (games, carton.cents + rate.cents)
}

// Fails unless this is a right reply to the slip. Returns the plan's price, or none for a refusal.
pub fn check(file: ShopFile, slip: Slip, reply: Str) -> Int? {
  stuck = slip.games.filter(game => not can_go_alone(game, file.cartons, slip.method))
  if not stuck.is_empty() {
    refusals = stuck.map(game => "refused {slip.reference} no-carton {game.code}\n")
    insist(refusals.has(reply), "refusal")
    return none
  }

  insist(reply.starts_with("ok ") and reply.ends_with("\n"), "no plan")
  lines = reply.lines()
  var games = List<Game>(), total = 0, count = 0, start = 1
  while start < lines.size {
    var end = start + 1
    while end < lines.size and not lines[end].starts_with("parcel ") { end += 1 }
    count += 1
    (contents, cents) = pack(lines[start..end], count, file, slip.method)
    games.append(contents)
    (total, start) = (total + cents, end)
  }

  insist(games.sorted_by(game => game.code) == slip.games.sorted_by(game => game.code), "copies")
  insist(lines[0] == "ok {slip.reference} parcels {count} cents {total}", "totals")
  total
}
