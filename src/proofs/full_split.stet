// How a group's digits stand for its games.
part of full_split

spec fn are_few(kinds: [Kind]) -> Bool { kinds.sum(kind => kind.copies) <= max_order_size }

spec fn copies_of(game: Game, kinds: [Kind]) -> Int {
  kinds.sum(kind => if kind.game == game { kind.copies } else { 0 })
}

spec fn group_count_of(kinds: [Kind]) -> Int {
  claim result >= 1

  kind = kinds.first() else return 1
  (kind.copies + 1) * group_count_of(kinds[1..])
}

spec fn members_of(kinds: [Kind], group: Int) -> [Game] {
  require group >= 0
  claim result.size <= kinds.sum(kind => kind.copies)

  kind = kinds.first() else return []
  base = kind.copies + 1
  range_list(0, group % base).map(_ => kind.game) + members_of(kinds[1..], group / base)
}

// The part has no more copies of any kind than the whole does.
spec fn is_within(kinds: [Kind], part: Int, whole: Int) -> Bool {
  kind = kinds.first() else return true
  base = kind.copies + 1
  part % base <= whole % base and is_within(kinds[1..], part / base, whole / base)
}

proof fn members_divide(kinds: [Kind], whole: Int, part: Int) {
  require 0 <= part <= whole, is_within(kinds, part, whole)
  claim members_of(kinds, whole).size
    == members_of(kinds, part).size + members_of(kinds, whole - part).size
  claim every game: Game {
    rules.times_listed(game, members_of(kinds, whole))
      == rules.times_listed(game, members_of(kinds, part))
        + rules.times_listed(game, members_of(kinds, whole - part))
  }

  if kinds.first() is some(kind) {
    base = kind.copies + 1
    digits_subtract(whole, part, base)
    members_divide(kinds[1..], whole / base, part / base)
  }
}

proof fn digits_subtract(whole: Int, part: Int, base: Int) {
  require 0 <= part <= whole, base > 0, part % base <= whole % base
  claim (whole - part) % base == whole % base - part % base
  claim (whole - part) / base == whole / base - part / base
}

proof fn none_are_members(kinds: [Kind]) { claim members_of(kinds, 0).is_empty() }

proof fn all_are_members(kinds: [Kind]) {
  spec all = members_of(kinds, group_count_of(kinds) - 1)
  claim all.size == kinds.sum(kind => kind.copies)
  claim every game: Game { rules.times_listed(game, all) == copies_of(game, kinds) }

  if kinds.size > 0 { all_are_members(kinds[1..]) }
}

proof fn group_has_a_member(kinds: [Kind], group: Int) {
  require 0 < group < group_count_of(kinds)
  claim not members_of(kinds, group).is_empty()

  if kinds.first() is some(kind) and group % (kind.copies + 1) == 0 {
    group_has_a_member(kinds[1..], group / (kind.copies + 1))
  }
}

// The parcels so far can be sent from the shelf, and with the games that are left they have every
// copy of each kind.
spec fn Packing.is_under_way(
  self,
  kinds: [Kind],
  shelf: Shelf,
  cartons: [Carton],
  method: Method,
) -> Bool {
  (all, loose) = (members_of(kinds, group_count_of(kinds) - 1), members_of(kinds, @left))
  are_few(kinds)
    and @left < group_count_of(kinds)
    and rules.are_ready(@parcels, cartons, method)
    and rules.is_supplied(@parcels, shelf)
    and rules.game_count(@parcels) + loose.size == all.size
    and every game: Game {
      rules.times_packed(game, @parcels) + rules.times_listed(game, loose)
        == rules.times_listed(game, all)
    }
}

// What rationing keeps true.

spec fn are_quotes(
  quotes: [List<Quote>],
  kinds: [Kind],
  cartons: [Carton],
  method: Method,
) -> Bool {
  every group in 0..quotes.size {
    every quote in quotes[group] { quote.is_for(members_of(kinds, group), cartons, method) }
  }
}

spec fn is_tier_split(best: Split?, kinds: [Kind], tier: Int, group: Int) -> Bool {
  if best is some(split) {
    is_cost_of(split.cost, group)
      and split.first <= group
      and (split.first == 0 or is_within(kinds, group - split.first, group))
      and (split.first > 0 or tier > 0 or group == 0)
  }
}

spec fn Rations.has_splits(self) -> Bool {
  are_few(@kinds)
    and @quotes.size == group_count_of(@kinds)
    and @quotes.size <= max_pairs
    and @tiers.size > 0
    and every tier in 0..@tiers.size {
      @tiers[tier].prices.size == @tiers[tier].best.size == @quotes.size
        and every group in 0..@quotes.size {
          is_tier_split(@tiers[tier].best[group], @kinds, tier, group)
        }
    }
}
