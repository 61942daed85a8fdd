// What a search for cheaper parcels has already failed to do, so that it isn't tried again.

import ./shop { Game }

// A try at sending these games for less than `cents`, while the cartons in `run_out` were gone.
pub type Attempt { codes: List<Text>, cents: Int, run_out: Text }

// The games may be in any order.
pub fn Attempt.new(games: [Game], cents: Int, run_out: Str) -> Attempt {
  Attempt { codes: games.map(game => Text(game.code)).sorted(), cents, run_out }
}

pub type DeadEnds = Set<Attempt>
