// The text of requests and replies. Each is one datagram.

import ./parcel { Parcel, Placement }
import ./rules
import ./shelf { Shelf }
import ./shop { Carton, Code, Game, Order, Shop, is_code, max_order_size }
import ./wording

const max_tally = 100_000

pub type Verb = pack | take | cancel | count | shelf

// `reference` is the bench's name for the request, which the reply repeats.
pub data Request { verb: Verb, reference: Text, words: List<List<u8>> }

// A stocktake or a delivery.
pub data Tally { carton: Text, number: Size, is_delivery: Bool }

// An order by its codes alone, which mean the same whatever the shop file now lists.
pub data Wish { method: Text, copies: Map<Text, Int> }

// What a request that's remembered asks for, however it was spelled.
pub type Asked = count(Tally) | take(Wish)

pub type Refusal =
  | bad_request
  | too_many_games
  | unknown_method(Text)
  | unknown_game(Text)
  | no_carton(Text)
  | out_of_cartons(Text)
  | unknown_carton(Text)
  | reference_used
  | cancelled
  | unknown_order
  | no_shelf
  | busy
  | server_error

// Returns none for a datagram that doesn't begin `VERB REFERENCE`. Those get no reply, since two
// servers that refused each other's refusals would never stop.
pub fn read_request(datagram: [u8]) -> Request? {
  claim never panics
  spec sent = datagram.word_list()
  claim (result is not none) == (sent.size >= 2 and wording.is_verb(sent[0]) and is_code(sent[1]))
  claim if result is some(request) {
    wording.verb(request.verb) == sent[0]
      and request.reference == sent[1]
      and request.words == sent[2..]
  }

  words = datagram.words().list()
  if words.size < 2 or not is_code(words[1]) { return none }
  verb = try Verb.from_name(try words[0].utf8())
  Request { verb, reference: try words[1].utf8(), words: words[2..].map(word => copy word) }
}

fn read_code(word: [u8]) -> Str fails Refusal {
  claim succeeds == is_code(word)
  claim if succeeds { result == word }

  if not is_code(word) { fail :bad_request }
  word.utf8() else panic("a code is ASCII")
}

proof fn only_zeros_make_zero(digits: [u8]) {
  require every byte in digits { '0' <= byte <= '9' }
  claim (value_of_digits(digits, 10) == 0) == every byte in digits { byte == '0' }
}

fn is_item(item: [u8]) -> Bool {
  claim result == wording.is_item(item)

  (word, suffix) = item.cut('*')
  digits = suffix else return is_code(word)
  is_code(word) and digits.all(byte => byte.is_digit()) and digits.any(byte => byte != '0')
}

// An order is checked whole before it's read, or another refusal could hide a malformed word.
fn Request.is_well_formed_order(self) -> Bool {
  claim result == wording.is_well_formed(@words)

  @words.size >= 2 and is_code(@words[0]) and @words[1..].all(item => is_item(item))
}

proof fn orders_are_well_formed(words: [List<u8>], shop: Shop) {
  require wording.is_order(words, shop)
  claim wording.is_well_formed(words)

  prove every item in words[1..] { wording.is_item(item) } by {
    if item.cut('*').1 is some(digits) { only_zeros_make_zero(digits) }
  }
}

// Reads `CODE` or `CODE*QUANTITY`.
fn read_item(item: [u8]) -> (Str, Int) fails Refusal {
  proved require wording.is_item(item)
  claim if succeeds {
    result.0 == wording.code_of(item) and 0 < result.1 == wording.quantity_of(item)
  } else {
    fails Refusal.too_many_games and not (0 < wording.quantity_of(item) <= max_order_size)
  }

  (word, suffix) = item.cut('*')
  code = read_code(word)
  digits = suffix else return (code, 1)

  // These are all digits, so they can only fail to be an Int by being too many.
  proof only_zeros_make_zero(digits)
  (code, digits.to_int() else fail :too_many_games)
}

fn check_order_size(games_so_far: Size, more: Int) fails Refusal {
  if more > max_order_size - games_so_far { fail :too_many_games }
}

// Reads `METHOD ITEM…`. If that's well formed, it's refused for its first fault from the left.
pub fn Request.order(self, shop: Shop) -> Order fails Refusal {
  claim never panics
  claim succeeds == wording.is_order(@words, shop)
  claim (fails Refusal.bad_request) == not wording.is_well_formed(@words)
  claim if succeeds {
    shop.methods.get(result.method.code) == result.method
      and result.method.code == @words[0]
      and result.games.size <= max_order_size
      and every game in result.games { shop.games.get(game.code) == game }
  }

  claim if succeeds {
    every code: Code {
      result.games.count(game => game.code == code) == wording.copies_asked_for(code, @words[1..])
    }
  }

  proof if wording.is_order(@words, shop) { orders_are_well_formed(@words, shop) }
  if not @is_well_formed_order() { fail :bad_request }
  method_code = read_code(@words[0])
  method = shop.method(method_code) else fail :unknown_method(method_code)

  var games = List<Game>()
  items = @words[1..]
  for at, item in items {
    invariant wording.are_items(items[..at], shop)
    invariant games.size == items[..at].sum(each => wording.quantity_of(each)) <= max_order_size
    invariant every game in games { shop.games.get(game.code) == game }
    invariant every each: Code {
      games.count(game => game.code == each) == wording.copies_asked_for(each, items[..at])
    }

    prove items[..at + 1].sum(each => wording.quantity_of(each))
      <= items.sum(each => wording.quantity_of(each))
    (code, quantity) = read_item(item)
    game = shop.game(code) else fail :unknown_game(code)
    check_order_size(games.size, quantity)
    games.grow_by(quantity, game)
  }

  Order { method, games }
}

// Reads the same words as `order` does, without the shop file. `order` can't begin with this, since
// an unknown code has to be refused before a later item takes the order past its limit.
pub fn Request.wish(self) -> Wish fails Refusal {
  claim never panics
  claim (fails Refusal.bad_request) == not wording.is_well_formed(@words)
  claim if succeeds {
    result.method == @words[0] and every code: Code {
      (result.copies.get(code) else 0) == wording.copies_asked_for(code, @words[1..])
    }
  }

  if not @is_well_formed_order() { fail :bad_request }
  var wish = Wish { method: read_code(@words[0]), copies: Map() }, total = 0
  items = @words[1..]
  for at, item in items {
    invariant 0 <= total <= max_order_size
      and every _, copies in wish.copies { 0 <= copies <= total }
    invariant every each: Code {
      (wish.copies.get(each) else 0) == wording.copies_asked_for(each, items[..at])
    }

    (code, quantity) = read_item(item)
    check_order_size(total, quantity)
    total += quantity
    wish.copies.get_or_insert(code, 0) += quantity
  }

  wish
}

// Reads `CARTON N` or `CARTON +N`.
pub fn Request.tally(self) -> Tally fails Refusal {
  claim never panics
  claim succeeds == (@words.size == 2 and is_code(@words[0]) and wording.is_tally(@words[1]))
  claim succeeds or fails Refusal.bad_request
  claim if succeeds {
    result.carton == @words[0]
      and result.number == wording.number(wording.without_plus(@words[1]))
      and result.is_delivery == (@words[1][0] == '+')
  }

  [carton, amount] = @words else fail :bad_request
  digits = amount.strip_prefix("+") else amount
  if not digits.all(byte => byte.is_digit()) { fail :bad_request }
  number = digits.to_int() else fail :bad_request
  if number > max_tally { fail :bad_request }
  Tally { carton: read_code(carton), number, is_delivery: digits.size < amount.size }
}

pub fn count_reply(reference: Str, carton: Str, left: Size) -> Text {
  "ok {reference} carton {carton} left {left}\n"
}

pub fn cancel_reply(reference: Str) -> Text { "ok {reference} cancelled\n" }

pub fn shelf_reply(reference: Str, cartons: [Carton], shelf: Shelf) -> Text {
  var reply = "ok {reference} cartons {cartons.size}\n"
  for carton in cartons {
    count: Text = if shelf.counts.get(carton.code) is some(left) {
      "left {left}"
    } else {
      "uncounted"
    }

    reply.add("carton {carton.code} {count}\n")
  }

  reply
}

pub fn refusal_reply(reference: Str, refusal: Refusal) -> Text {
  claim if refusal is :no_carton(code) { result == "refused {reference} no-carton {code}\n" }
  claim if refusal is :out_of_cartons(code) {
    result == "refused {reference} out-of-cartons {code}\n"
  }

  reason: Text = match refusal {
    :bad_request => "bad-request"
    :too_many_games => "too-many-games {max_order_size}"
    :unknown_method(code) => "unknown-method {code}"
    :unknown_game(code) => "unknown-game {code}"
    :no_carton(code) => "no-carton {code}"
    :out_of_cartons(code) => "out-of-cartons {code}"
    :unknown_carton(code) => "unknown-carton {code}"
    :reference_used => "reference-used"
    :cancelled => "cancelled"
    :unknown_order => "unknown-order"
    :no_shelf => "no-shelf"
    :busy => "busy"
    :server_error => "server-error"
  }

  "refused {reference} {reason}\n"
}

fn on_list(parcel: Parcel, step: Size) -> Text {
  proved require step < parcel.placements.size, rules.is_safe(parcel)
  claim result == wording.on_list(parcel, step)

  block = parcel.placements[step].block
  var supports = List<Text>()
  for index, other in parcel.placements[..step] {
    invariant supports == wording.support_numbers(parcel.placements, step, index)

    invariant supports.is_empty()
      == every each in parcel.placements[..index] { not rules.supports(each.block, block) }

    if block.rests_on(other.block) { supports.push("{index + 1}") }
  }

  prove every end in step..=parcel.placements.size {
    wording.support_numbers(parcel.placements, step, end) == supports
  }

  prove if supports.is_empty() {
    parcel.placements[..step].sum(each => rules.contact_area(each.block, block)) == 0
  }

  prove supports.is_empty() == (block.z == parcel.carton.padding)
  if supports.is_empty() { "floor" } else { supports.join(",") }
}

fn place_line(parcel: Parcel, step: Size) -> Text {
  proved require step < parcel.placements.size, rules.is_safe(parcel)
  claim result == wording.place_line(parcel, step)

  Placement { game, block } = parcel.placements[step]
  pose = if block.size.height == game.size.height { "flat" } else { "standing" }
  "place {step + 1} {game.code} {pose} at {block.x},{block.y},{block.z} size {block.size}"
    + " on {on_list(parcel, step)}\n"
}

pub fn plan_reply(reference: Str, parcels: [Parcel]) -> Text {
  proved require every parcel in parcels { rules.is_safe(parcel) }
  claim result == wording.plan(reference, parcels)

  var reply = "ok {reference} parcels {parcels.size} cents {parcels.sum(each => each.cents())}\n"
  spec heading = reply
  for index, parcel in parcels {
    invariant reply
      == heading.bytes + range_list(0, index).flat_map(done => wording.parcel_lines(parcels, done))

    reply.add("parcel {index + 1} carton {parcel.carton.code} rate {parcel.rate.code}")
    reply.add(" grams {parcel.grams()} cents {parcel.cents()}\n")
    spec so_far = reply
    for step in 0..parcel.placements.size {
      invariant reply
        == so_far.bytes + range_list(0, step).flat_map(done => wording.place_line(parcel, done))

      reply.add(place_line(parcel, step))
    }
  }

  reply
}
