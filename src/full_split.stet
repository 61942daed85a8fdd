// Weighs every way to divide a few games into parcels.
//
// Arranging games is far slower than pricing them. So each group is assumed to fit the cheapest
// carton that hasn't been ruled out for it, and only the groups of the best split are arranged. If
// one doesn't fit, its price goes up and the best split is worked out again.

part proofs/full_split

import ./packer { Packer, Quote }
import ./parcel { Cost, Parcel }
import ./rules
import ./shop { Carton, Game, Method }

// The work about triples with each game.
pub const max_games = 10

// A set of games, with a bit for each.
type Group = Size

// The best split of a group: what it costs, and which games go in its first parcel.
type Split { cost: Cost, first: Group }

// Both lists have an entry for each group.
type Splits { quotes: List<List<Quote>>, best: List<Split?> }

spec fn is_within(part: Int, whole: Int) -> Bool { 0 < part <= whole and (part & whole) == part }

// The bounds on the cost are loose, and only show that it can't overflow.
spec fn is_split_of(best: Split?, group: Int) -> Bool {
  if best is some(split) {
    (group == 0 or is_within(split.first, group))
      and 0 <= split.cost.parcels <= group
      and 0 <= split.cost.cents <= 200_000_000 * group
  }
}

spec fn is_quoted(best: Split?, quotes: [List<Quote>]) -> Bool {
  if best is some(split) {
    split.first < quotes.size and not quotes[split.first].is_empty()
  }
}

fn members(games: [Game], group: Group) -> List<Game> {
  proved require games.size <= max_games
  claim result == members_of(games, group)

  var chosen = List<Game>()
  for index, game in games {
    if ((group >> index) & 1) == 1 { chosen.push(game) }
  }

  chosen
}

spec fn Splits.has_splits(self) -> Bool {
  @quotes.size == @best.size <= 1 << max_games and every group in 0..@best.size {
    is_split_of(@best[group], group) and (group == 0 or is_quoted(@best[group], @quotes))
  }
}

spec fn Splits.has_quotes(self, games: [Game], cartons: [Carton], method: Method) -> Bool {
  every group in 0..@quotes.size {
    every quote in @quotes[group] { quote.is_for(members_of(games, group), cartons, method) }
  }
}

// Works out a group's best split from those of smaller groups. Returns the steps that it took.
fn Splits.update(edit self, group: Group) -> Int {
  proved require 0 < group < @best.size, @quotes.size == @best.size <= 1 << max_games
  proved require every smaller in 0..group { is_split_of(@best[smaller], smaller) }
  claim 0 < result <= group
  claim is_split_of(@best[group], group) and is_quoted(@best[group], @quotes)
  claim @best.size == (old @best).size
    and every other in 0..@best.size { other == group or @best[other] == (old @best)[other] }

  // The group's lowest game has to go somewhere, so let that be the first parcel.
  others = group & (group - 1)
  var best: Split? = none, rest = 0, steps = 0
  loop {
    invariant 0 <= rest <= others and (rest & others) == rest
    invariant is_split_of(best, group) and is_quoted(best, @quotes) and 0 <= steps <= rest

    decreases others - rest

    first = group - rest
    proof rest_leaves_a_first_parcel(group, rest)
    if @quotes[first].first() is some(quote) and @best[rest] is some(split) {
      cost = split.cost.plus(Cost { cents: quote.cents(), parcels: 1 })
      if best is not some(known) or cost < known.cost { best = Split { cost, first } }
    }

    steps += 1
    if rest == others { break }
    rest = (rest - others) & others  // the next subset of `others`
  }

  @best[group] = best
  steps
}

// Drops a group's cheapest carton. Returns the steps that it took.
fn Splits.rule_out(edit self, failed: Group) -> Int {
  proved require 0 < failed < @quotes.size, not @quotes[failed].is_empty(), @has_splits()
  claim result > 0
  claim @has_splits() and @best.size == (old @best).size
  claim @quotes == (old @quotes).with_item_at(failed, (old @quotes)[failed][1..])

  _ = @quotes[failed].remove(0)
  var steps = @best.size
  for group in failed..@best.size {
    invariant every each in 0..@best.size { is_split_of(@best[each], each) }
    invariant every each in 1..@best.size {
      is_quoted(@best[each], @quotes) or (each >= group and is_within(failed, each))
    }

    if (group & failed) == failed { steps += @update(group) }
  }

  steps
}

// Returns none if there are too many games, or if some game can't be sent at all. If the budget
// runs out, the groups that are left are arranged in a hurry. But if there's already a plan to
// beat, it gives up then, or as soon as no split could cost less.
pub fn cheapest(games: [Game], edit packer: Packer, to_beat: Cost? = none) -> List<Parcel>? {
  claim if result is some(parcels) { rules.sends(parcels, games, packer.cartons, packer.method) }

  if games.size > max_games { return none }
  group_count = 1 << games.size
  var splits = Splits {
    quotes: List.filled_by(group_count, group => packer.quotes(members(games, group))),
    best: List.filled(group_count, Split { cost: Cost { cents: 0, parcels: 0 }, first: 0 }),
  }

  for group in 1..group_count {
    invariant splits.best.size == group_count
    invariant every done in 1..group { is_quoted(splits.best[done], splits.quotes) }

    packer.budget.spend(splits.update(group))
  }

  proof all_are_members(games, group_count - 1)

  var parcels = List<Parcel>(), left = group_count - 1
  while left != 0 {
    invariant splits.has_splits() and splits.has_quotes(games, packer.cartons, packer.method)
    invariant rules.are_ready(parcels, packer.cartons, packer.method)
    invariant rules.game_count(parcels) + members_of(games, left).size == games.size
    invariant every game: Game {
      rules.times_packed(game, parcels) + rules.times_listed(game, members_of(games, left))
        == rules.times_listed(game, games)
    }

    decreases (splits.quotes.sum(quotes => quotes.size), left)

    if to_beat is some(known) and (try splits.best[group_count - 1]).cost >= known { return none }
    group = (try splits.best[left]).first
    proof members_divide(games, left, group)
    proof group_has_a_member(games, group)
    if packer.pack_in(members(games, group), splits.quotes[group][0]) is some(parcel) {
      parcels.push(parcel)
      left -= group
    } else {
      if to_beat is not none and packer.budget.is_spent() { return none }
      packer.budget.spend(splits.rule_out(group))
      parcels.clear()
      left = group_count - 1
    }
  }

  proof none_are_members(games)
  parcels
}
