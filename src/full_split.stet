// Weighs every way to divide some games into parcels: a few different ones, or many copies of a
// few.
//
// Arranging games is far slower than pricing them. So each group is assumed to fit the cheapest
// carton that hasn't been ruled out for it, and only the groups of the best split are arranged. If
// one doesn't fit, its price goes up and the best split is worked out again.

part rationing, proofs/full_split

import ./budget { Budget }
import ./packer { Packer, Quote }
import ./parcel { Cost, Parcel }
import ./rules
import ./shelf { Shelf, cartons_used }
import ./shop { Carton, Game, Method, max_cents, max_order_size }

// The work is in pairs of a group and a part of it. This allows for 12 different games, 11 copies
// each of three, 37 each of two, or a whole order of one.
const max_pairs = 600_000

// A carton and its postage.
const max_parcel_cents = 2 * max_cents

const steps_to_quote_a_carton = 100
const steps_to_list_a_kind = 20
const steps_to_recheck_a_group = 3

type Kind { game: Game, copies: Size }

// Some copies of each kind. Copies are interchangeable, so a group is a number with a digit for
// each kind that counts them. The first kind has the lowest digit, and taking a part out of a group
// subtracts their numbers.
type Group = Size

fn Kind.base(self) -> Int { @copies + 1 }

// The best split of a group: what it costs, and which games go in its first parcel.
type Split { cost: Cost, first: Group }

const empty_split = Split { cost: Cost { cents: 0, parcels: 0 }, first: 0 }

// `quotes` and `best` have an entry for each group.
type Splits { kinds: List<Kind>, quotes: List<List<Quote>>, best: List<Split?> }

// These bounds are loose, and only show that a cost can't overflow.
spec fn is_cost_of(cost: Cost, group: Int) -> Bool {
  0 <= cost.parcels <= group and 0 <= cost.cents <= max_parcel_cents * group
}

spec fn is_split_of(best: Split?, kinds: [Kind], group: Int) -> Bool {
  if best is some(split) {
    (group == 0 or (0 < split.first <= group and is_within(kinds, group - split.first, group)))
      and is_cost_of(split.cost, group)
  }
}

spec fn is_quoted(best: Split?, quotes: [List<Quote>]) -> Bool {
  if best is some(split) {
    split.first < quotes.size and not quotes[split.first].is_empty()
  }
}

fn kinds_of(games: [Game]) -> List<Kind> {
  claim result.sum(kind => kind.copies) == games.size
  claim every game: Game { copies_of(game, result) == rules.times_listed(game, games) }

  var kinds = List<Kind>()
  for at, game in games {
    invariant kinds.sum(kind => kind.copies) == at
    invariant every each: Game {
      copies_of(each, kinds) == rules.times_listed(each, games[..at])
    }

    if kinds.find_where(kind => kind.game == game) is some(known) {
      kinds[known].copies += 1
    } else {
      kinds.push(Kind { game, copies: 1 })
    }
  }

  kinds
}

// Returns none if there are too many to weigh.
fn count_groups(kinds: [Kind]) -> Int? {
  proved require are_few(kinds)
  claim if result is some(count) { count == group_count_of(kinds) and count <= max_pairs }

  var groups = 1, pairs = 1
  for at, kind in reverse kinds {
    invariant groups == group_count_of(kinds[at..]) and groups <= pairs <= max_pairs

    groups *= kind.base()
    pairs *= kind.base() * (kind.base() + 1) / 2
    if pairs > max_pairs { return none }
  }

  groups
}

pub fn can_weigh(games: [Game]) -> Bool {
  proved require games.size <= max_order_size

  count_groups(kinds_of(games)) is not none
}

fn members(kinds: [Kind], group: Group) -> List<Game> {
  proved require are_few(kinds)
  claim result == members_of(kinds, group)

  var chosen = List<Game>(), digits = group
  for at, kind in kinds {
    invariant chosen + members_of(kinds[at..], digits) == members_of(kinds, group)

    chosen.grow_by(digits % kind.base(), kind.game)
    digits /= kind.base()
  }

  chosen
}

// What can be left of a group once a parcel is taken out, in rising order. If `takes_first`, that
// parcel has a copy of the group's first game.
// allow(deep-input): each level takes one kind, and at most 12 are weighed.
fn rests_of(kinds: [Kind], group: Group, takes_first: Bool) -> List<Group> {
  proved require are_few(kinds), group < group_count_of(kinds)
  claim every rest in result {
    is_within(kinds, rest, group)
      and rest <= group
      and (rest < group or group == 0 or not takes_first)
  }

  claim terminates
  decreases kinds.size

  kind = kinds.first() else return [0]
  copies = group % kind.base()
  most = if takes_first and copies > 0 { copies - 1 } else { copies }
  var rests = List<Group>()
  for higher in rests_of(kinds[1..], group / kind.base(), takes_first and copies == 0) {
    for kept in 0..=most { rests.push(higher * kind.base() + kept) }
  }

  rests
}

// `rests_of`, paid for from the budget.
fn list_rests(kinds: [Kind], group: Group, takes_first: Bool, edit budget: Budget) -> List<Group> {
  proved require are_few(kinds), group < group_count_of(kinds)

  rests = rests_of(kinds, group, takes_first)
  budget.spend(steps_to_list_a_kind * kinds.size + rests.size)
  rests
}

// Tries leaving each of `rests` out of the group's first parcel. `cost_of` is given that parcel's
// games and then the rest. Of two splits that cost the same, it's the earlier.
inline fn cheapest_split(
  group: Group,
  rests: [Group],
  cost_of: pure fn(Group, Group) -> Cost?,
) -> Split? {
  var best: Split? = none
  for rest in rests {
    cost = cost_of(group - rest, rest) else continue
    if best is not some(known) or cost < known.cost { best = Split { cost, first: group - rest } }
  }

  best
}

spec fn Splits.is_sized(self) -> Bool {
  are_few(@kinds)
    and @quotes.size == @best.size == group_count_of(@kinds)
    and @best.size <= max_pairs
}

spec fn Splits.has_splits(self) -> Bool {
  @is_sized() and every group in 0..@best.size {
    is_split_of(@best[group], @kinds, group) and (group == 0 or is_quoted(@best[group], @quotes))
  }
}

spec fn Splits.has_quotes(self, cartons: [Carton], method: Method) -> Bool {
  are_quotes(@quotes, @kinds, cartons, method)
}

// The least that it can cost to send `first` as one parcel, and `rest` by its best split.
fn Splits.cost_of(self, first: Group, rest: Group) -> Cost? {
  proved require @is_sized(), first < @quotes.size, rest < @best.size
  proved require is_split_of(@best[rest], @kinds, rest)

  quote = try @quotes[first].first()
  (try @best[rest]).cost.plus_parcel(quote.cents())
}

// Works out a group's best split from those of smaller groups.
fn Splits.update(edit self, group: Group, edit budget: Budget) {
  proved require 0 < group < @best.size, @is_sized()
  proved require every smaller in 0..group { is_split_of(@best[smaller], @kinds, smaller) }
  claim is_split_of(@best[group], @kinds, group) and is_quoted(@best[group], @quotes)
  claim @best.size == (old @best).size
    and every other in 0..@best.size { other == group or @best[other] == (old @best)[other] }

  // The group's first game has to go somewhere, so let that be the first parcel.
  rests = list_rests(@kinds, group, takes_first: true, edit budget)
  @best[group] = cheapest_split(group, rests, (first, rest) => @cost_of(first, rest))
}

// Drops a group's cheapest carton. Prices only rise, so a split whose own hasn't is still the best.
fn Splits.rule_out(edit self, failed: Group, edit budget: Budget) {
  proved require 0 < failed < @quotes.size, not @quotes[failed].is_empty(), @has_splits()
  claim @has_splits() and @best.size == (old @best).size
  claim @quotes == (old @quotes).with_item_at(failed, (old @quotes)[failed][1..])

  _ = @quotes[failed].remove(0)
  budget.spend(steps_to_recheck_a_group * @best.size)
  for group in failed..@best.size {
    invariant every each in 0..@best.size { is_split_of(@best[each], @kinds, each) }
    invariant every each in 1..group { is_quoted(@best[each], @quotes) }

    split = @best[group] else continue
    if @cost_of(split.first, group - split.first) != split.cost { @update(group, edit budget) }
  }
}

// A split that's being packed: its parcels so far, and the games that are in none of them.
type Packing { parcels: List<Parcel> = [], left: Group }

// `run_out` has how many of the carton there were, which the parcels so far have all used.
type Outcome = packed | misfit | run_out(Size)

// Packs some of the games that are left as the next parcel.
fn Packing.add(
  edit self,
  kinds: [Kind],
  group: Group,
  quote: Quote,
  shelf: Shelf,
  edit packer: Packer,
) -> Outcome {
  proved require @is_under_way(kinds, shelf, packer.cartons, packer.method)
  proved require 0 < group <= @left, is_within(kinds, @left - group, @left)
  proved require quote.is_for(members_of(kinds, group), packer.cartons, packer.method)
  claim @is_under_way(kinds, shelf, packer.cartons, packer.method)
  claim if result is :packed { @left == old @left - group }
  claim packer.budget.steps <= old packer.budget.steps

  used = cartons_used(quote.carton.code, @parcels)
  if not shelf.has(quote.carton.code, used + 1) { return :run_out(used) }

  proof members_divide(kinds, @left, @left - group)
  proof group_has_a_member(kinds, group)
  parcel = packer.pack_in(members(kinds, group), quote) else return :misfit
  @parcels.push(parcel)
  @left -= group
  :packed
}

// What to do when a group doesn't fit and the budget is spent: go on to the next best split, whose
// groups are arranged in a hurry, or return none. Once a carton has run short, it always gives up.
pub type WhenSpent = hurry | give_up

// Returns none if there are too many ways to weigh, if the shelf can supply none of them, or once
// no split could cost less than `to_beat`.
pub fn cheapest(
  games: [Game],
  shelf: Shelf,
  edit packer: Packer,
  when_spent: WhenSpent,
  to_beat: Cost? = none,
) -> List<Parcel>? {
  proved require games.size <= max_order_size
  claim if result is some(parcels) {
    rules.sends_from(shelf, parcels, games, packer.cartons, packer.method)
  }

  kinds = kinds_of(games)
  group_count = try count_groups(kinds)
  var splits = Splits {
    kinds,
    quotes: List.filled_by(group_count, group => packer.quotes(members(kinds, group), shelf)),
    best: List.filled(group_count, empty_split),
  }

  carton_count = packer.cartons.count(carton => shelf.has(carton.code))
  for group in 1..group_count {
    invariant splits.best.size == group_count
    invariant every done in 1..group { is_quoted(splits.best[done], splits.quotes) }

    packer.budget.spend(steps_to_quote_a_carton * carton_count)
    splits.update(group, edit packer.budget)
  }

  proof all_are_members(kinds)

  whole = group_count - 1
  var packing = Packing { left: whole }
  while packing.left != 0 {
    invariant splits.has_splits() and splits.has_quotes(packer.cartons, packer.method)
    invariant packing.is_under_way(kinds, shelf, packer.cartons, packer.method)
    decreases (splits.quotes.sum(quotes => quotes.size), packing.left)

    if to_beat is some(known) and (try splits.best[whole]).cost >= known { return none }
    group = (try splits.best[packing.left]).first
    quote = splits.quotes[group][0]
    match packing.add(kinds, group, quote, shelf, edit packer) {
      :packed => {}
      :run_out(had) => return rationed(splits, quote.carton.code, had, shelf, to_beat, edit packer)
      :misfit => {
        if when_spent is :give_up and packer.budget.is_spent() { return none }
        splits.rule_out(group, edit packer.budget)
        packing = Packing { left: whole }
      }
    }
  }

  proof none_are_members(kinds)
  packing.parcels
}
