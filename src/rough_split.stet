// Drafts a split for an order that may have too many games for every split to be weighed.

import ./dead_ends { Attempt, DeadEnds }
import ./full_split
import ./one_each
import ./packer { Packer, Quote }
import ./parcel { Cost, Parcel, carton_codes, cost_of }
import ./rules
import ./shelf { Shelf }
import ./shop { Carton, Game, Method, max_order_size }

const max_games_repacked_in_full = 8
const steps_to_quote_a_game = 200

// Space is what runs out in some orders, and weight in others.
type Measure = volume | weight

fn Measure.of(self, parcel: Parcel) -> Int {
  proved require parcel.placements.size <= max_order_size

  match self {
    :volume => parcel.volume()
    :weight => parcel.placements.sum(each => each.game.grams)
  }
}

// A draft saves cents, unless that would use up the cartons with games still to pack.
type Saving = cents | cartons

// Whether `parcel` takes more than `other` does, for each cent or for its one carton.
fn Measure.is_better_value(self, saving: Saving, parcel: Parcel, other: Parcel) -> Bool {
  proved require parcel.placements.size <= max_order_size, other.placements.size <= max_order_size

  match saving {
    :cents => i128(@of(parcel)) * other.cents() > i128(@of(other)) * parcel.cents()
    :cartons => @of(parcel) > @of(other)
  }
}

fn without(games: [Game], parcel: Parcel) -> List<Game> {
  proved require rules.places_some_of(games, parcel.placements)
  claim every game: Game {
    rules.times_listed(game, result) + rules.times_placed(game, parcel.placements)
      == rules.times_listed(game, games)
  }

  claim result.size == games.size - parcel.placements.size
  claim every game in result { games.has(game) }

  var rest = copy games
  for at, placement in parcel.placements {
    invariant every game: Game {
      rules.times_listed(game, rest) + rules.times_placed(game, parcel.placements[..at])
        == rules.times_listed(game, games)
    }

    _ = rest.remove(rest.find(placement.game) else panic("the parcel was filled from these games"))
  }

  rest
}

// How many cartons on the shelf could send this game, as far as that matters among so many games.
pub fn cartons_for(game: Game, game_count: Size, shelf: Shelf, packer: Packer) -> Int {
  proved require game_count <= max_order_size

  var count = 0
  for quote in packer.quotes([game], shelf) {
    count = min(count + (shelf.counts.get(quote.carton.code) else game_count), game_count)
  }

  count
}

// Keeps sending the parcel that's the best value, of those that hold the first game left. Without
// that condition the awkward games would all be left to the end, with nothing to fill their gaps.
// Returns none if the cartons run out.
fn by_best_value(
  games: [Game],
  measure: Measure,
  saving: Saving,
  shelf: Shelf,
  edit packer: Packer,
) -> List<Parcel>? {
  proved require games.size <= max_order_size
  claim if result is some(parcels) {
    rules.sends_from(shelf, parcels, games, packer.cartons, packer.method)
  }

  var left = copy games, parcels = List<Parcel>()
  while not left.is_empty() {
    invariant rules.are_ready(parcels, packer.cartons, packer.method)
    invariant every game: Game {
      rules.times_packed(game, parcels) + rules.times_listed(game, left)
        == rules.times_listed(game, games)
    }

    invariant rules.game_count(parcels) + left.size == games.size

    decreases left.size

    spare = shelf.without(parcels)
    var best = try packer.pack([left[0]], spare)
    for parcel in packer.part_loads(left, spare) {
      invariant rules.is_ready(best, packer.cartons, packer.method)
        and rules.places_some_of(left, best.placements)
        and rules.has_enough(spare, best.carton.code, 1)

      if measure.is_better_value(saving, parcel, best)
          and parcel.placements.any(each => each.game == left[0]) {
        best = parcel
      }
    }

    left = without(left, best)
    parcels.push(best)
  }

  parcels
}

// A way to repack that's been priced, but not yet arranged: `rest` goes by `quote`, after the
// parcel in `packed` if there is one.
type Idea { cost: Cost, packed: List<Parcel>, rest: List<Game>, quote: Quote }

// If the rest can be arranged, the idea sends just these games.
spec fn Idea.is_for(self, games: [Game], cartons: [Carton], method: Method) -> Bool {
  rules.are_ready(@packed, cartons, method)
    and not @rest.is_empty()
    and rules.game_count(@packed) + @rest.size == games.size
    and @quote.is_for(@rest, cartons, method)
    and every game: Game {
      rules.times_packed(game, @packed) + rules.times_listed(game, @rest)
        == rules.times_listed(game, games)
    }
}

spec fn Idea.is_supplied_by(self, shelf: Shelf) -> Bool {
  code = @quote.carton.code
  rules.is_supplied(@packed, shelf)
    and rules.has_enough(shelf, code, rules.cartons_used(code, @packed) + 1)
}

spec fn Idea.beats(self, other: Cost) -> Bool {
  @cost < other
    and @cost.parcels == @packed.size + 1
    and @cost.cents == rules.price(@packed) + @quote.cents()
}

fn ideas_after(
  packed: [Parcel],
  rest: [Game],
  to_beat: Cost,
  shelf: Shelf,
  edit packer: Packer,
) -> List<Idea> {
  proved require packed.size <= 1, rest.size <= max_order_size, rules.is_supplied(packed, shelf)
  claim every idea in result {
    idea.packed == packed
      and idea.rest == rest
      and idea.quote.is_for(rest, packer.cartons, packer.method)
      and idea.beats(to_beat)
      and idea.is_supplied_by(shelf)
  }

  packer.budget.spend(steps_to_quote_a_game * rest.size)
  packer.quotes(rest, shelf.without(packed)).filter_map(quote => {
    cost = cost_of(packed).plus_parcel(quote.cents())
    if cost < to_beat { Idea { cost, packed, rest, quote } } else { none }
  })
}

spec fn is_cheaper(parcels: [Parcel], cents: Int, count: Int) -> Bool {
  rules.price(parcels) < cents or (rules.price(parcels) == cents and parcels.size < count)
}

// Looks for a way to send these games for less than `to_beat`.
fn repack(games: [Game], to_beat: Cost, shelf: Shelf, edit packer: Packer) -> List<Parcel>? {
  proved require games.size <= max_order_size
  claim if result is some(parcels) {
    rules.sends_from(shelf, parcels, games, packer.cartons, packer.method)
  }

  claim if result is some(parcels) { is_cheaper(parcels, to_beat.cents, to_beat.parcels) }

  if games.size <= max_games_repacked_in_full {
    parcels = try full_split.cheapest(games, shelf, edit packer, :hurry)
    return if cost_of(parcels) < to_beat { parcels } else { none }
  }

  var ideas = ideas_after([], games, to_beat, shelf, edit packer)
  for first in packer.part_loads(games, shelf) {
    invariant every idea in ideas {
      idea.is_for(games, packer.cartons, packer.method)
        and idea.beats(to_beat)
        and idea.is_supplied_by(shelf)
    }

    rest = without(games, first)
    if not rest.is_empty() {
      ideas.append(ideas_after([first], rest, to_beat, shelf, edit packer))
    }
  }

  for idea in ideas.sorted_by(each => each.cost) {
    if packer.budget.is_spent() { break }
    if packer.pack_in(idea.rest, idea.quote) is some(last) { return idea.packed + [last] }
  }

  none
}

// Repacks one parcel, or two together, for less. Returns false if it finds no way to.
fn improve(
  edit parcels: List<Parcel>,
  shelf: Shelf,
  edit dead_ends: DeadEnds,
  edit packer: Packer,
) -> Bool {
  proved require rules.game_count(parcels) <= max_order_size
  proved require rules.are_ready(parcels, packer.cartons, packer.method)
  proved require rules.is_supplied(parcels, shelf)
  claim rules.are_ready(parcels, packer.cartons, packer.method)
    and rules.is_supplied(parcels, shelf)
  claim rules.game_count(parcels) == rules.game_count(old parcels)
  claim every game: Game {
    rules.times_packed(game, parcels) == rules.times_packed(game, old parcels)
  }

  claim if result {
    is_cheaper(parcels, rules.price(old parcels), (old parcels).size)
  } else {
    parcels == old parcels
  }

  unused = shelf.without(parcels)
  run_out = unused.run_out()
  for second in reverse 0..parcels.size {
    for first in reverse 0..=second {
      if packer.budget.is_spent() { return false }
      var opened: List<Parcel> = [parcels[second]]
      if first != second { opened.push(parcels[first]) }
      games = opened.flat_map(parcel => parcel.games())
      prove games.size == rules.game_count(opened) <= rules.game_count(parcels)
      prove every game: Game {
        rules.times_listed(game, games) == rules.times_packed(game, opened)
      }

      packer.budget.spend(steps_to_quote_a_game * games.size)

      attempt = Attempt(games, cost_of(opened).cents, run_out)
      if dead_ends.has(attempt) { continue }
      prove every code: Text {
        carton_codes(opened).count(each => each == code) <= rules.cartons_used(code, parcels)
      }

      var spare = copy unused
      spare.put_back(carton_codes(opened))
      if repack(games, cost_of(opened), spare, edit packer) is some(better) {
        _ = parcels.remove(second)
        if first != second { _ = parcels.remove(first) }
        parcels.append(better)
        return true
      }

      dead_ends.add(attempt)
    }
  }

  false
}

// Drafts a few plans, and improves them while the budget lasts. While no carton is short, the
// result is never dearer than sending each game on its own, or than the best single parcel that's
// found. The games have to be largest first.
pub fn cheap(games: [Game], shelf: Shelf, edit packer: Packer) -> List<Parcel>? {
  proved require games.size <= max_order_size
  proved require not games.is_empty()
  claim if result is some(parcels) {
    rules.sends_from(shelf, parcels, games, packer.cartons, packer.method)
  }

  claim if rules.is_easy(games, packer.cartons, packer.method.rates, shelf) { result is not none }

  var drafts = List<List<Parcel>>()
  if one_each.parcels(games, shelf, edit packer) is some(singles) { drafts.push(singles) }
  if packer.pack(games, shelf) is some(one_parcel) { drafts.push([one_parcel]) }

  // Games that have few cartons to choose from go first, before others use those up.
  neediest_first = games
    .map(game => (cartons_for(game, games.size, shelf, packer), copy game))
    .sorted_by(pair => pair.0)
    .map(pair => pair.1)
  for measure in Measure.all {
    invariant every draft in drafts {
      rules.sends_from(shelf, draft, games, packer.cartons, packer.method)
    }

    found = by_best_value(neediest_first, measure, :cents, shelf, edit packer)
      else by_best_value(neediest_first, measure, :cartons, shelf, edit packer)
    if found is some(draft) { drafts.push(draft) }
  }

  drafts.sort_by(draft => cost_of(draft))
  var dead_ends: DeadEnds = Set()
  for edit draft in drafts {
    invariant every each in drafts {
      rules.sends_from(shelf, each, games, packer.cartons, packer.method)
    }

    while improve(edit draft, shelf, edit dead_ends, edit packer) {
      invariant rules.sends_from(shelf, draft, games, packer.cartons, packer.method)
      decreases (rules.price(draft), draft.size)
    }
  }

  drafts.min_by(draft => cost_of(draft))
}
