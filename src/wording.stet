// The text of an order and of a plan, as README.md gives them, in terms for claims. Like the rules,
// they use none of the code's helpers.

import ./parcel { Parcel, Placement }
import ./protocol { Verb }
import ./rules
import ./shop { Shop }

pub spec fn is_verb(word: [u8]) -> Bool {
  word == "pack" or word == "take" or word == "cancel" or word == "count" or word == "shelf"
}

pub spec fn verb(verb: Verb) -> [u8] {
  match verb {
    :pack => "pack"
    :take => "take"
    :cancel => "cancel"
    :count => "count"
    :shelf => "shelf"
  }
}

pub spec fn code_of(item: [u8]) -> [u8] { item.cut('*').0 }

pub spec fn quantity_of(item: [u8]) -> Int {
  if item.cut('*').1 is some(digits) { number(digits) } else { 1 }
}

// It's 0 if these aren't all digits.
pub spec fn number(digits: [u8]) -> Int {
  claim result >= 0

  if every byte in digits { '0' <= byte <= '9' } { parsed_int(digits) else 0 } else { 0 }
}

pub spec fn copies_asked_for(code: [u8], items: [List<u8>]) -> Int {
  items.sum(item => if code_of(item) == code { quantity_of(item) } else { 0 })
}

pub spec fn is_code_word(word: [u8]) -> Bool {
  1 <= word.size <= 40 and every byte in word { '!' <= byte <= '~' and byte != '*' }
}

// Digits that aren't all zeros, however many there are.
pub spec fn is_quantity(digits: [u8]) -> Bool {
  (every byte in digits { '0' <= byte <= '9' }) and any byte in digits { byte != '0' }
}

// `CODE` or `CODE*QUANTITY`.
pub spec fn is_item(item: [u8]) -> Bool {
  is_code_word(code_of(item)) and (item.cut('*').1 is not some(digits) or is_quantity(digits))
}

// `METHOD ITEM…`, whatever the shop lists, and for any number of games.
pub spec fn is_well_formed(words: [List<u8>]) -> Bool {
  words.size >= 2 and is_code_word(words[0]) and every item in words[1..] { is_item(item) }
}

pub spec fn are_items(items: [List<u8>], shop: Shop) -> Bool {
  every item in items {
    quantity_of(item) > 0 and any _, game in shop.games { game.code == code_of(item) }
  }
}

// `METHOD ITEM…`, for things that the shop lists, and for 100 games at most.
pub spec fn is_order(words: [List<u8>], shop: Shop) -> Bool {
  words.size >= 2
    and (any _, method in shop.methods { method.code == words[0] })
    and are_items(words[1..], shop)
    and words[1..].sum(item => quantity_of(item)) <= 100
}

pub spec fn without_plus(amount: [u8]) -> [u8] {
  if amount.size > 0 and amount[0] == '+' { amount[1..] } else { amount }
}

// `N` or `+N`, from 0 to 100000.
pub spec fn is_tally(amount: [u8]) -> Bool {
  digits = without_plus(amount)
  (every byte in digits { '0' <= byte <= '9' }) and parsed_int(digits) is some(n) and n <= 100_000
}

// The numbers of the steps, before `end`, that this one rests on.
pub spec fn support_numbers(placements: [Placement], step: Int, end: Int) -> [[u8]] {
  require 0 <= step < placements.size, 0 <= end <= placements.size

  if end == 0 { return [] }
  earlier = support_numbers(placements, step, end - 1)
  if rules.supports(placements[end - 1].block, placements[step].block) {
    earlier + [signed_decimal(end)]
  } else {
    earlier
  }
}

// `on` says `floor` just for a game that's on the padding. Otherwise it lists every support.
pub spec fn on_list(parcel: Parcel, step: Int) -> [u8] {
  require 0 <= step < parcel.placements.size

  if parcel.placements[step].block.z == parcel.carton.padding { return "floor" }
  support_numbers(parcel.placements, step, parcel.placements.size).join(",")
}

pub spec fn place_line(parcel: Parcel, step: Int) -> [u8] {
  Placement { game, block } = parcel.placements.get(step) else return []
  size = block.size
  is_flat =
    size.height == game.size.height and rules.has_base(size, game.size.length, game.size.width)
  "place {step + 1} {game.code} ".bytes
    + (if is_flat { "flat" } else { "standing" }).bytes
    + " at {block.x},{block.y},{block.z} size {size.length}x{size.width}x{size.height} on ".bytes
    + on_list(parcel, step)
    + "\n".bytes
}

pub spec fn parcel_lines(parcels: [Parcel], index: Int) -> [u8] {
  parcel = parcels.get(index) else return []
  grams = parcel.carton.grams + parcel.placements.sum(each => each.game.grams)
  "parcel {index + 1} carton {parcel.carton.code} rate {parcel.rate.code}".bytes
    + " grams {grams} cents {parcel.carton.cents + parcel.rate.cents}\n".bytes
    + range_list(0, parcel.placements.size).flat_map(step => place_line(parcel, step))
}

pub spec fn plan(reference: Str, parcels: [Parcel]) -> [u8] {
  "ok {reference} parcels {parcels.size} cents {rules.price(parcels)}\n".bytes
    + range_list(0, parcels.size).flat_map(index => parcel_lines(parcels, index))
}
