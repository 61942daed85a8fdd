// Weighs every way to divide a few games into parcels.
//
// Arranging games is far slower than pricing them. So each group is assumed to fit the cheapest
// carton that hasn't been ruled out for it, and only the groups of the best split are arranged. If
// one doesn't fit, its price goes up and the best split is worked out again.

import ./packer { Packer, Quote }
import ./parcel { Cost, Parcel }
import ./shop { Game }

// The work about triples with each game.
pub const max_games = 10

// A set of games, with a bit for each.
type Group = Size

// The best split of a group: what it costs, and which games go in its first parcel.
type Split { cost: Cost, first: Group }

// Both lists have an entry for each group.
type Splits { quotes: List<List<Quote>>, best: List<Split?> }

fn members(games: [Game], group: Group) -> List<Game> {
  var chosen = List<Game>()
  for index, game in games {
    if ((group >> index) & 1) == 1 { chosen.push(game) }
  }

  chosen
}

// Works out a group's best split from those of smaller groups. Returns the steps that it took.
fn Splits.update(edit self, group: Group) -> Int {
  // The group's lowest game has to go somewhere, so let that be the first parcel.
  others = group & (group - 1)
  var best: Split? = none, rest = 0, steps = 0
  loop {
    first = group - rest
    if @quotes[first].first() is some(quote) and @best[rest] is some(split) {
      cost = split.cost.plus(Cost { cents: quote.cents(), parcels: 1 })
      if best is not some(known) or cost < known.cost { best = Split { cost, first } }
    }

    steps += 1
    if rest == others { break }
    rest = (rest - others) & others  // the next subset of `others`
  }

  @best[group] = best
  steps
}

// Drops a group's cheapest carton. Returns the steps that it took.
fn Splits.rule_out(edit self, failed: Group) -> Int {
  _ = @quotes[failed].remove(0)
  var steps = @best.size
  for group in failed..@best.size {
    if (group & failed) == failed { steps += @update(group) }
  }

  steps
}

// Returns none if there are too many games, if the budget runs out first, or if some game can't be
// sent at all.
pub fn cheapest(games: [Game], edit packer: Packer) -> List<Parcel>? {
  if games.size > max_games { return none }
  group_count = 1 << games.size
  var splits = Splits {
    quotes: List.filled_by(group_count, group => packer.quotes(members(games, group))),
    best: List.filled(group_count, Split { cost: Cost { cents: 0, parcels: 0 }, first: 0 }),
  }

  for group in 1..group_count { packer.budget.spend(splits.update(group)) }

  var parcels = List<Parcel>(), left = group_count - 1
  while left != 0 {
    if packer.budget.is_spent() { return none }
    group = (try splits.best[left]).first
    if packer.pack_in(members(games, group), splits.quotes[group][0]) is some(parcel) {
      parcels.push(parcel)
      left -= group
    } else {
      packer.budget.spend(splits.rule_out(group))
      parcels.clear()
      left = group_count - 1
    }
  }

  parcels
}
