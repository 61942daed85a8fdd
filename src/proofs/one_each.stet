// Why a game that can't be given a carton shows that no choice of cartons would do.
part of one_each

spec fn codes_of(chosen: [Quote]) -> [Text] { chosen.map(quote => quote.carton.code) }

spec fn times_chosen(code: Str, chosen: [Quote]) -> Int {
  chosen.count(quote => quote.carton.code == code)
}

// Each game so far has one of its options, and the shelf has them all.
spec fn is_choice(chosen: [Quote], options: [List<Quote>], shelf: Shelf) -> Bool {
  chosen.size <= options.size
    and (every game in 0..chosen.size { options[game].has(chosen[game]) })
    and every code: Text { rules.has_enough(shelf, code, times_chosen(code, chosen)) }
}

spec fn are_tried(quotes: [Quote], tried: [Text]) -> Bool {
  every quote in quotes { tried.has(quote.carton.code) }
}

// These cartons are all in use, by games whose other options have all been tried.
spec fn is_dead_end(
  code: Str,
  tried: [Text],
  chosen: [Quote],
  options: [List<Quote>],
  shelf: Shelf,
) -> Bool {
  chosen.size <= options.size
    and not rules.has_enough(shelf, code, times_chosen(code, chosen) + 1)
    and every game in 0..chosen.size {
      if chosen[game].carton.code == code { are_tried(options[game], tried) }
    }
}

// The next game and those that have the tried cartons can go in no others.
spec fn is_stuck(tried: [Text], chosen: [Quote], options: [List<Quote>], shelf: Shelf) -> Bool {
  chosen.size < options.size
    and are_tried(options[chosen.size], tried)
    and every code in tried { is_dead_end(code, tried, chosen, options, shelf) }
}

spec fn count_untried(tried: [Text], codes: [Text]) -> Int {
  codes.count(code => not tried.has(code))
}

proof fn fewer_are_untried(before: [Text], after: [Text], codes: [Text]) {
  require every code in before { after.has(code) }
  claim count_untried(after, codes) <= count_untried(before, codes)
  claim if any code in codes { after.has(code) and not before.has(code) } {
    count_untried(after, codes) < count_untried(before, codes)
  }

  if codes.size > 0 { fewer_are_untried(before, after, codes[..codes.size - 1]) }
}

spec fn count_among(codes: [Text], tried: [Text]) -> Int { codes.count(code => tried.has(code)) }

proof fn one_more_is_tried(codes: [Text], tried: [Text]) {
  require tried.size > 0

  spec last = tried[tried.size - 1]
  spec earlier = tried[..tried.size - 1]
  claim count_among(codes, tried)
    == count_among(codes, earlier)
      + if earlier.has(last) { 0 } else { codes.count(code => code == last) }

  if codes.size > 0 { one_more_is_tried(codes[..codes.size - 1], tried) }
}

proof fn no_more_of_each(some_codes: [Text], others: [Text], tried: [Text]) {
  require every each in tried {
    some_codes.count(code => code == each) <= others.count(code => code == each)
  }

  claim count_among(some_codes, tried) <= count_among(others, tried)

  if tried.size > 0 {
    no_more_of_each(some_codes, others, tried[..tried.size - 1])
    one_more_is_tried(some_codes, tried)  // This side may gain the last code's count.
    one_more_is_tried(others, tried)      // If it does, then so does this one.
  }
}

// Only the tried cartons can send this game.
spec fn is_confined(game: Game, tried: [Text], cartons: [Carton], rates: [Rate]) -> Bool {
  opaque

  every carton in cartons {
    if rules.can_go_in(game, carton, rates) { tried.has(carton.code) }
  }
}

spec fn count_confined(games: [Game], tried: [Text], cartons: [Carton], rates: [Rate]) -> Int {
  games.sum(game => if is_confined(game, tried, cartons, rates) { 1 } else { 0 })
}

// Each game's options have every carton that can send it.
spec fn are_all_options(
  options: [List<Quote>],
  games: [Game],
  cartons: [Carton],
  rates: [Rate],
) -> Bool {
  options.size == games.size and every game in 0..games.size, carton in cartons {
    if rules.can_go_in(games[game], carton, rates) {
      any quote in options[game] { quote.carton == carton }
    }
  }
}

proof fn holders_are_confined(
  codes: [Text],
  games: [Game],
  tried: [Text],
  cartons: [Carton],
  rates: [Rate],
) {
  require codes.size == games.size
  require every at in 0..codes.size {
    if tried.has(codes[at]) { is_confined(games[at], tried, cartons, rates) }
  }

  claim count_among(codes, tried) <= count_confined(games, tried, cartons, rates)

  if codes.size > 0 {
    holders_are_confined(codes[..codes.size - 1], games[..games.size - 1], tried, cartons, rates)
  }
}

proof fn the_confined_are_holders(
  pairs: [(Game, Carton)],
  tried: [Text],
  cartons: [Carton],
  rates: [Rate],
) {
  require every pair in pairs {
    cartons.has(pair.1) and rules.can_go_in(pair.0, pair.1, rates)
  }

  claim count_confined(pairs.map(pair => pair.0), tried, cartons, rates)
    <= count_among(pairs.map(pair => pair.1.code), tried)

  if pairs.size > 0 {
    the_confined_are_holders(pairs[..pairs.size - 1], tried, cartons, rates)
  }
}

// More games are confined to the tried cartons than there are of those.
proof fn stuck_means_no_way(
  pairs: [(Game, Carton)],
  games: [Game],
  tried: [Text],
  chosen: [Quote],
  options: [List<Quote>],
  shelf: Shelf,
  cartons: [Carton],
  rates: [Rate],
) {
  require is_stuck(tried, chosen, options, shelf), are_all_options(options, games, cartons, rates)
  claim not rules.is_carton_each(pairs, games, cartons, rates, shelf)

  if rules.is_carton_each(pairs, games, cartons, rates, shelf) {
    done = chosen.size
    prove every at in 0..=done {
      if are_tried(options[at], tried) { is_confined(games[at], tried, cartons, rates) }
    }

    holders_are_confined(codes_of(chosen), games[..done], tried, cartons, rates)
    prove count_confined(games[..done], tried, cartons, rates)
      < count_confined(games[..done + 1], tried, cartons, rates)
    prove count_confined(games[..done + 1], tried, cartons, rates)
      <= count_confined(games, tried, cartons, rates)
    permutation_sum(
      pairs.map(pair => pair.0),
      games,
      game => if is_confined(game, tried, cartons, rates) { 1 } else { 0 },
    )
    the_confined_are_holders(pairs, tried, cartons, rates)
    no_more_of_each(pairs.map(pair => pair.1.code), codes_of(chosen), tried)
  }
}
