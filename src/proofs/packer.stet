// Why an arrangement, or the beginning of one, makes a parcel that's ready to send.
part of packer

proof fn same_games_weigh_the_same(games: [Game], placements: [Placement]) {
  require rules.places_exactly(games, placements)
  claim placements.size == games.size
  claim placements.sum(each => each.game.grams) == games.sum(game => game.grams)

  placed = placements.map(each => each.game)
  prove every game: Game {
    placed.count_of(game) == rules.times_placed(game, placements)
  }

  prove every game: Game { games.count_of(game) == rules.times_listed(game, games) }
  prove is_permutation(placed, games)
  permutation_size(placed, games)
  permutation_sum(placed, games, game => game.grams)
}

proof fn pile_only_grows(base: Block, later: [Placement], end: Int) {
  require 0 <= end <= later.size
  claim rules.pile_on(base, later[..end]).sum(each => each.game.grams)
    <= rules.pile_on(base, later).sum(each => each.game.grams)
  decreases later.size

  if end < later.size { pile_only_grows(base, later[..later.size - 1], end) }
}

proof fn packer_may_stop_early(placements: [Placement], carton: Carton, end: Int) {
  require rules.is_safe_packing(placements, carton), 0 <= end <= placements.size
  claim rules.is_safe_packing(placements[..end], carton)

  prove every step in 0..end { rules.is_safe_step(placements[..end], carton, step) } by {
    prove rules.is_safe_step(placements, carton, step)
    prove placements[..end][..step] == placements[..step]
    prove placements[..end][step + 1..] == placements[step + 1..][..end - step - 1]
    pile_only_grows(placements[step].block, placements[step + 1..], end - step - 1)
  }

  rules.safe_steps_are_enough(placements[..end], carton)
}
