// Why an arrangement, or the beginning of one, makes a parcel that's ready to send.
part of packer

proof fn same_games_weigh_the_same(games: [Game], placements: [Placement]) {
  require rules.places_exactly(games, placements)
  claim placements.size == games.size
  claim placements.sum(each => each.game.grams) == games.sum(game => game.grams)

  permutation_sum(placements.map(each => each.game), games, game => game.grams)
}

proof fn pile_only_grows(base: Block, later: [Placement], end: Int) {
  require 0 <= end <= later.size
  claim rules.pile_on(base, later[..end]).sum(each => each.game.grams)
    <= rules.pile_on(base, later).sum(each => each.game.grams)
  decreases later.size

  if end < later.size { pile_only_grows(base, later[..later.size - 1], end) }
}

proof fn packer_may_stop_early(placements: [Placement], carton: Carton, end: Int) {
  require rules.is_safe_packing(placements, carton), 0 <= end <= placements.size
  claim rules.is_safe_packing(placements[..end], carton)

  prove every step in 0..end { rules.is_safe_step(placements[..end], carton, step) } by {
    pile_only_grows(placements[step].block, placements[step + 1..], end - step - 1)
  }
}
