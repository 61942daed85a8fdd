// How a group's bits stand for its games.
part of full_split

spec fn members_of(games: [Game], group: Int) -> [Game] {
  claim result.size <= games.size

  last = games.last() else return []
  earlier = members_of(games[..games.size - 1], group)
  if ((group >> (games.size - 1)) & 1) == 1 { earlier + [last] } else { earlier }
}

proof fn rest_leaves_a_first_parcel(group: Size, rest: Size) {
  require group > 0, (rest & (group & (group - 1))) == rest
  claim is_within(group - rest, group) by bits
}

proof fn bits_divide(whole: Size, part: Size, at: Int) {
  require (part & whole) == part, part <= whole, 0 <= at < max_games
  claim ((whole >> at) & 1) == ((part >> at) & 1) + (((whole - part) >> at) & 1) by bits
}

proof fn members_divide(games: [Game], whole: Size, part: Size) {
  require games.size <= max_games, is_within(part, whole)
  claim members_of(games, whole).size
    == members_of(games, part).size + members_of(games, whole - part).size
  claim every game: Game {
    rules.times_listed(game, members_of(games, whole))
      == rules.times_listed(game, members_of(games, part))
        + rules.times_listed(game, members_of(games, whole - part))
  }

  if games.size > 0 {
    members_divide(games[..games.size - 1], whole, part)
    bits_divide(whole, part, games.size - 1)
  }
}

proof fn none_are_members(games: [Game]) { claim members_of(games, 0).is_empty() }

proof fn all_are_members(games: [Game], group: Size) {
  require games.size <= max_games, every at in 0..games.size { ((group >> at) & 1) == 1 }
  claim members_of(games, group) == games

  if games.size > 0 { all_are_members(games[..games.size - 1], group) }
}

proof fn group_has_a_member(games: [Game], group: Size) {
  require games.size <= max_games, group % (1 << games.size) != 0
  claim not members_of(games, group).is_empty()

  if games.size > 0 and ((group >> (games.size - 1)) & 1) == 0 {
    group_has_a_member(games[..games.size - 1], group)
  }
}
