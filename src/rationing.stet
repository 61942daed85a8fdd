// Weighs every split of some games, when the cheapest needs more of a carton than is left.
//
// Each scarce carton that's left gets a tier of its own, with the best split of every group: some
// of its games, or none, go in that one carton, and the rest as the tier below says. The bottom
// tier has any number of all the other cartons. A carton only counts as scarce once a best split
// has run out of it, so there are seldom many tiers.
part of full_split

const steps_to_check_a_split = 10

// `carton` is none for the bottom tier. `prices` has the cost of each group as one parcel.
type Tier { carton: Text?, prices: List<Cost?> = [], best: List<Split?> = [] }

// A split's cost may be out of date, and is then too low.
type Rations { kinds: List<Kind>, quotes: List<List<Quote>>, tiers: List<Tier> }

// The best carton for a group, of those that a tier has and that haven't been ruled out.
fn Rations.quote(self, tier: Size, group: Group) -> Quote? {
  @quotes[group].first_where(quote => {
    if @tiers[tier].carton is some(code) { return quote.carton.code == code }
    not @tiers.any(other => other.carton is some(code) and quote.carton.code == code)
  })
}

fn Rations.price(self, tier: Size, group: Group) -> Cost? {
  // A scarce carton may stay on the shelf.
  if group == 0 and tier > 0 { return Cost { cents: 0, parcels: 0 } }
  if group == 0 { return none }
  Cost { cents: (try @quote(tier, group)).cents(), parcels: 1 }
}

// Where the games go that a tier's first parcel doesn't take.
fn tier_below(tier: Size) -> Size { max(tier - 1, 0) }

fn Rations.cost_of(self, tier: Size, first: Group, rest: Group) -> Cost? {
  price = try @tiers[tier].prices[first]
  split = try @tiers[tier_below(tier)].best[rest]
  split.cost.plus(price)
}

// What can be left of a group once a parcel, or nothing, is taken out.
fn Rations.rests(self, group: Group, edit budget: Budget) -> List<Group> {
  rests = rests_of(@kinds, group, takes_first: false)
  budget.spend(20 * @kinds.size + rests.size)
  rests.filter(rest => rest == group or not @quotes[group - rest].is_empty())
}

fn Rations.best_of(self, tier: Size, group: Group, rests: [Group], edit budget: Budget) -> Split? {
  if group == 0 {
    return Split { cost: Cost { cents: 0, parcels: 0 }, first: 0 }
  }

  var best: Split? = none
  for rest in rests {
    cost = @cost_of(tier, group - rest, rest) else continue
    if best is not some(known) or cost < known.cost { best = Split { cost, first: group - rest } }
  }

  budget.spend(steps_to_check_a_split + rests.size)
  best
}

// Adds a tier for each of these cartons that's left, and works out every split again.
fn Rations.ration(edit self, code: Str, left: Size, edit budget: Budget) {
  @tiers.grow_by(left, Tier { carton: code })
  for edit tier in @tiers { (tier.prices, tier.best) = ([], []) }
  for group in 0..@quotes.size {
    rests = @rests(group, edit budget)
    for tier in 0..@tiers.size {
      @tiers[tier].prices.push(@price(tier, group))
      @tiers[tier].best.push(@best_of(tier, group, rests, edit budget))
    }
  }
}

fn Rations.rule_out(edit self, group: Group, failed: Quote) {
  @quotes[group].retain(quote => quote.carton.code != failed.carton.code)
  for tier in 0..@tiers.size { @tiers[tier].prices[group] = @price(tier, group) }
}

// Brings the whole order's best split up to date, and only those others that it depends on. Returns
// its cost, or none if there's no split or the budget runs out.
fn Rations.settle(edit self, edit budget: Budget) -> Cost? {
  (top, whole) = (@tiers.size - 1, @quotes.size - 1)
  var trail: List<(Size, Group)> = [(top, whole)]
  while not budget.is_spent() {
    budget.spend(steps_to_check_a_split)
    (tier, group) = trail.last() else (top, whole)
    if group == 0 { return (try @tiers[top].best[whole]).cost }
    split = try @tiers[tier].best[group]
    if @cost_of(tier, split.first, group - split.first) == split.cost {
      trail.push((tier_below(tier), group - split.first))
    } else {
      @tiers[tier].best[group] = @best_of(tier, group, @rests(group, edit budget), edit budget)
      _ = trail.pop()
    }
  }

  none
}

// Packs the best split. If a parcel doesn't fit, or its carton has run out, it notes that for the
// next try and returns none.
fn Rations.pack(edit self, shelf: Shelf, edit packer: Packer) -> List<Parcel>? {
  var parcels = List<Parcel>(), tier = @tiers.size - 1, left = @quotes.size - 1
  while left != 0 {
    group = (try @tiers[tier].best[left]).first
    if group != 0 {
      quote = try @quote(tier, group)
      code = quote.carton.code
      if not shelf.has(code, cartons_used(code, parcels) + 1) {
        @ration(code, cartons_used(code, parcels), edit packer.budget)
        return none
      }

      parcel = packer.pack_in(members(@kinds, group), quote) else {
        @rule_out(group, quote)
        return none
      }

      parcels.push(parcel)
    }

    (tier, left) = (tier_below(tier), left - group)
  }

  parcels
}

// Carries on from splits that need more than the `left` cartons with this code. Returns none if the
// shelf can supply no split, or none for less than `to_beat`, or if the budget runs out.
fn rationed(
  take splits: Splits,
  code: Str,
  left: Size,
  shelf: Shelf,
  to_beat: Cost?,
  edit packer: Packer,
) -> List<Parcel>? {
  var rations = Rations {
    kinds: splits.kinds,
    quotes: splits.quotes,
    tiers: [Tier { carton: none }],
  }

  rations.ration(code, left, edit packer.budget)
  loop {
    cost = try rations.settle(edit packer.budget)
    if to_beat is some(known) and cost >= known { return none }
    if rations.pack(shelf, edit packer) is some(parcels) { return parcels }
  }
}
