// Weighs every split of some games, when the cheapest needs more of a carton than is left.
//
// Each scarce carton that's left gets a tier of its own, with the best split of every group: some
// of its games, or none, go in that one carton, and the rest as the tier below says. The bottom
// tier has any number of all the other cartons. A carton only counts as scarce once a best split
// has run out of it, so there are seldom many tiers.
//
// `Splits` isn't simply the bottom tier of this, because it can do less work. Its first parcel
// always has a group's first game, but a scarce carton has to be tried with any of them. And it
// reprices every group after each misfit, which many tiers would make too slow, so here that's put
// off until a split is needed. Each charges the budget for its own work, so merging them would
// change plans.
part of full_split

const steps_to_check_a_split = 10

type Price = Int where 0 <= it <= max_parcel_cents

// `carton` is none for the bottom tier. `prices` has the price of each group as one parcel.
type Tier { carton: Text?, prices: List<Price?>, best: List<Split?> }

fn Tier.new(take carton: Text?, group_count: Size) -> Tier {
  Tier { carton, prices: List.filled(group_count, none), best: List.filled(group_count, none) }
}

// A split's cost may be out of date, and is then too low.
type Rations { kinds: List<Kind>, quotes: List<List<Quote>>, tiers: List<Tier> }

// The best carton for a group, of those that a tier has and that haven't been ruled out.
fn Rations.quote(self, tier: Size, group: Group) -> Quote? {
  proved require tier < @tiers.size, group < @quotes.size
  claim if result is some(quote) { @quotes[group].has(quote) }

  only = @tiers[tier].carton
  @quotes[group].first_where(quote => {
    if only is some(code) { return quote.carton.code == code }
    not @tiers.any(other => other.carton is some(code) and quote.carton.code == code)
  })
}

fn Rations.reprice(edit self, tier: Size, group: Group) {
  proved require @has_splits(), tier < @tiers.size, group < @quotes.size
  claim @has_splits() and @tiers.size == (old @tiers).size

  @tiers[tier].prices[group] = @quote(tier, group).map(quote => Price(quote.cents()))
}

// Where the games go that a tier's first parcel doesn't take.
fn tier_below(tier: Size) -> Size { max(tier - 1, 0) }

fn Rations.cost_of(self, tier: Size, first: Group, rest: Group) -> Cost? {
  proved require @has_splits(), tier < @tiers.size, first + rest < @quotes.size
  claim if result is some(cost) { is_cost_of(cost, first + rest) and (first > 0 or tier > 0) }

  below = try @tiers[tier_below(tier)].best[rest]

  // A scarce carton may stay on the shelf.
  if first == 0 {
    return if tier > 0 { below.cost } else { none }
  }

  below.cost.plus_parcel(try @tiers[tier].prices[first])
}

// What can be left of a group once a parcel, or nothing, is taken out.
fn Rations.rests(self, group: Group, edit budget: Budget) -> List<Group> {
  proved require @has_splits(), group < @quotes.size
  claim every rest in result { rest <= group and is_within(@kinds, rest, group) }
  claim budget.steps <= old budget.steps

  rests = list_rests(@kinds, group, takes_first: false, edit budget)
  rests.filter(rest => rest == group or not @quotes[group - rest].is_empty())
}

// Works out a group's best split from those in the tier below.
fn Rations.update(edit self, tier: Size, group: Group, rests: [Group], edit budget: Budget) {
  proved require @has_splits(), tier < @tiers.size, group < @quotes.size
  proved require every rest in rests { rest <= group and is_within(@kinds, rest, group) }
  claim @has_splits() and @tiers.size == (old @tiers).size
  claim budget.steps <= old budget.steps

  @tiers[tier].best[group] = if group == 0 {
    empty_split
  } else {
    cheapest_split(group, rests, (first, rest) => @cost_of(tier, first, rest))
  }

  budget.spend(steps_to_check_a_split + rests.size)
}

// Adds a tier for each of these cartons that's left, and works out every split again.
fn Rations.ration(edit self, code: Str, left: Size, edit budget: Budget) {
  proved require @has_splits()
  claim @has_splits() and budget.steps <= old budget.steps

  @tiers.grow_by(left, Tier.new(Text(code), @quotes.size))
  for group in 0..@quotes.size {
    invariant @has_splits()

    rests = @rests(group, edit budget)
    for tier in 0..@tiers.size {
      @reprice(tier, group)
      @update(tier, group, rests, edit budget)
    }
  }
}

fn Rations.rule_out(edit self, group: Group, failed: Quote) {
  proved require @has_splits(), group < @quotes.size
  claim @has_splits() and @quotes.size == (old @quotes).size
  claim every each in 0..@quotes.size {
    every quote in @quotes[each] { (old @quotes)[each].has(quote) }
  }

  @quotes[group].retain(quote => quote.carton.code != failed.carton.code)
  for tier in 0..@tiers.size { @reprice(tier, group) }
}

// Brings the whole order's best split up to date, and only those others that it depends on. Returns
// its cost, or none if there's no split or the budget runs out.
fn Rations.settle(edit self, edit budget: Budget) -> Cost? {
  proved require @has_splits()
  claim @has_splits()
  claim if result is not none { 0 < old budget.steps and budget.steps < old budget.steps }

  (top, whole) = (@tiers.size - 1, @quotes.size - 1)
  var trail = List<(Size, Group)>()
  while not budget.is_spent() {
    invariant every step in trail { step.0 <= top and step.1 <= whole }
    decreases budget.steps

    budget.spend(steps_to_check_a_split)
    (tier, group) = trail.last() else (top, whole)
    if group == 0 { return (try @tiers[top].best[whole]).cost }
    split = try @tiers[tier].best[group]
    if @cost_of(tier, split.first, group - split.first) == split.cost {
      trail.push((tier_below(tier), group - split.first))
    } else {
      rests = @rests(group, edit budget)
      @update(tier, group, rests, edit budget)
      _ = trail.pop()
    }
  }

  none
}

// Packs the best split. If a parcel doesn't fit, or its carton has run out, it notes that for the
// next try and returns none.
fn Rations.pack(edit self, shelf: Shelf, edit packer: Packer) -> List<Parcel>? {
  proved require @has_splits(), are_quotes(@quotes, @kinds, packer.cartons, packer.method)
  claim @has_splits() and are_quotes(@quotes, @kinds, packer.cartons, packer.method)
  claim packer.budget.steps <= old packer.budget.steps
  spec games = members_of(old @kinds, group_count_of(old @kinds) - 1)
  claim if result is some(parcels) {
    rules.sends_from(shelf, parcels, games, packer.cartons, packer.method)
  }

  var packing = Packing { left: @quotes.size - 1 }, tier: Size = @tiers.size - 1
  while packing.left != 0 {
    invariant packing.is_under_way(@kinds, shelf, packer.cartons, packer.method)
    decreases (tier, packing.left)

    group = (try @tiers[tier].best[packing.left]).first
    if group != 0 {
      quote = try @quote(tier, group)
      match packing.add(@kinds, group, quote, shelf, edit packer) {
        :packed => {}
        :run_out(had) => {
          @ration(quote.carton.code, had, edit packer.budget)
          return none
        }
        :misfit => {
          @rule_out(group, quote)
          return none
        }
      }
    }

    tier = tier_below(tier)
  }

  proof none_are_members(@kinds)
  packing.parcels
}

// Carries on from splits that need more than the `left` cartons with this code. Returns none if the
// shelf can supply no split, or none for less than `to_beat`, or if the budget runs out.
fn rationed(
  splits: Splits,
  code: Str,
  left: Size,
  shelf: Shelf,
  to_beat: Cost?,
  edit packer: Packer,
) -> List<Parcel>? {
  proved require splits.is_sized(), splits.has_quotes(packer.cartons, packer.method)
  spec games = members_of(splits.kinds, group_count_of(splits.kinds) - 1)
  claim if result is some(parcels) {
    rules.sends_from(shelf, parcels, games, packer.cartons, packer.method)
  }

  bottom = Tier.new(none, splits.quotes.size)
  var rations = Rations { kinds: splits.kinds, quotes: splits.quotes, tiers: [bottom] }
  rations.ration(code, left, edit packer.budget)
  loop {
    decreases max(packer.budget.steps, 0)

    cost = try rations.settle(edit packer.budget)
    if to_beat is some(known) and cost >= known { return none }
    if rations.pack(shelf, edit packer) is some(parcels) { return parcels }
  }
}
