// Spends what's left of an order's budget on making its plan cheaper.
//
// Most groups of games either fit at once or don't fit at all, and a search can't tell the few that
// only just fit from those that don't. So every group that would save money gets a brief search
// before any gets a longer one.

import random
import ./dead_ends { Attempt, DeadEnds }
import ./full_split
import ./packer { Effort, Packer, largest_first }
import ./parcel { Cost, Parcel, cost_of }
import ./rules
import ./shelf { Shelf }
import ./shop { Game, max_order_size }

// An order that needs more parts has many kinds of game, and its parts would have little in common.
const max_parts = 4

const picks_per_parcel = 3
const steps_to_pick_a_parcel = 2_000

// Some of a plan's parcels, opened to be divided again, and those that stay shut. `games` is what
// came out.
type Pick { games: List<Game> = [], opened: List<Parcel> = [], shut: List<Parcel> = [] }

// Opens parcels at random, as many as a full split can weigh together.
fn pick_from(parcels: [Parcel], edit rng: random.Rng) -> Pick {
  proved require rules.game_count(parcels) <= max_order_size
  claim every parcel in result.opened + result.shut { parcels.has(parcel) }
  claim rules.game_count(result.opened) == result.games.size
  claim rules.game_count(result.shut) + result.games.size == rules.game_count(parcels)
  claim every code: Text {
    rules.cartons_used(code, result.shut) <= rules.cartons_used(code, parcels)
  }

  claim every game: Game {
    rules.times_packed(game, result.shut) + rules.times_listed(game, result.games)
      == rules.times_packed(game, parcels)
  }

  var shuffled = copy parcels, pick = Pick {}
  rng.shuffle(edit shuffled)
  for at, parcel in shuffled {
    invariant rules.game_count(pick.shut) + pick.games.size == rules.game_count(shuffled[..at])
    invariant every code: Text {
      rules.cartons_used(code, pick.shut) <= rules.cartons_used(code, shuffled[..at])
    }

    invariant every game: Game {
      rules.times_packed(game, pick.shut) + rules.times_listed(game, pick.games)
        == rules.times_packed(game, shuffled[..at])
    }

    games = pick.games + parcel.games()
    if full_split.can_weigh(games) {
      pick.games = games
      pick.opened.push(parcel)
    } else {
      pick.shut.push(parcel)
    }
  }

  pick
}

// Divides some of the parcels again, and then others, or all of them at once if it can.
fn redivide(
  edit parcels: List<Parcel>,
  games: ProofOnly<[Game]>,
  shelf: Shelf,
  edit rng: random.Rng,
  edit packer: Packer,
) {
  proved require games.size <= max_order_size
  proved require rules.sends_from(shelf, parcels, games, packer.cartons, packer.method)
  claim rules.sends_from(shelf, parcels, games, packer.cartons, packer.method)

  var dead_ends: DeadEnds = Set()
  for _ in 0..picks_per_parcel * parcels.size {
    invariant rules.sends_from(shelf, parcels, games, packer.cartons, packer.method)

    if packer.budget.is_spent() { return }
    packer.budget.spend(steps_to_pick_a_parcel * parcels.size)
    pick = pick_from(parcels, edit rng)
    loose = largest_first(pick.games)
    spare = shelf.without(pick.shut)
    var cost = cost_of(pick.opened)
    if dead_ends.has(Attempt(loose, cost.cents, spare.run_out())) { continue }

    if full_split.cheapest(loose, spare, edit packer, :give_up, cost) is some(better) {
      cost = cost_of(better)
      parcels = pick.shut + better
    }

    if pick.shut.is_empty() { return }
    dead_ends.add(Attempt(loose, cost.cents, spare.run_out()))
  }
}

// Deals the games out like cards, so that the hands are as alike as they can be.
fn deal(games: [Game], count: Int) -> List<List<Game>> {
  proved require count > 0
  claim result.sum(hand => hand.size) == games.size
  claim every game: Game {
    result.sum(hand => rules.times_listed(game, hand)) == rules.times_listed(game, games)
  }

  var hands = List.filled(count, List<Game>())
  for at, game in games {
    invariant hands.size == count and hands.sum(hand => hand.size) == at
    invariant every each: Game {
      hands.sum(hand => rules.times_listed(each, hand)) == rules.times_listed(each, games[..at])
    }

    hands[at % count].push(game)
  }

  hands
}

// Does what a packer might with an order that's too large to weigh: divides it into the fewest like
// orders that aren't. Returns none unless that costs less than `to_beat`.
fn in_like_parts(games: [Game], to_beat: Cost, shelf: Shelf, edit packer: Packer) -> List<Parcel>? {
  proved require games.size <= max_order_size
  claim if result is some(parcels) {
    rules.sends_from(shelf, parcels, games, packer.cartons, packer.method)
  }

  if full_split.can_weigh(games) { return none }
  for count in 2..=max_parts {
    hands = deal(games, count)
    if not hands.all(hand => full_split.can_weigh(hand)) { continue }

    var parcels = List<Parcel>()
    for at, hand in hands {
      invariant rules.are_ready(parcels, packer.cartons, packer.method)
      invariant rules.is_supplied(parcels, shelf)
      invariant rules.game_count(parcels) == hands[..at].sum(each => each.size)
      invariant every game: Game {
        rules.times_packed(game, parcels) == hands[..at].sum(each => rules.times_listed(game, each))
      }

      if packer.budget.is_spent() { return none }
      spare = shelf.without(parcels)
      parcels.append(try full_split.cheapest(hand, spare, edit packer, :give_up, to_beat))
    }

    return if cost_of(parcels) < to_beat { parcels } else { none }
  }

  none
}

// The games have to be largest first.
pub fn improved(draft: [Parcel], games: [Game], shelf: Shelf, edit packer: Packer) -> List<Parcel> {
  proved require games.size <= max_order_size
  proved require rules.sends_from(shelf, draft, games, packer.cartons, packer.method)
  claim rules.sends_from(shelf, result, games, packer.cartons, packer.method)

  packer.effort = :brief
  var parcels = in_like_parts(games, cost_of(draft), shelf, edit packer) else copy draft
  var rng = random.new(1)  // The seed is fixed, so that a repeated order gets the same plan.
  for effort in Effort.all {
    packer.effort = effort
    redivide(edit parcels, proof_only(games), shelf, edit rng, edit packer)
  }

  parcels
}
