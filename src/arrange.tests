// A carton whose padding leaves this much room.
fn with_room(length: Int, width: Int, height: Int) -> Carton {
  inside = Extent { length: length + 10, width: width + 10, height: height + 10 }
  Carton { code: "C", inside, outside: inside, padding: 5, grams: 0, max_grams: 100_000, cents: 1 }
}

// A game that weighs 100 grams.
fn game(length: Int, width: Int, height: Int, bears: Int = 10_000, is_flat: Bool = true) -> Game {
  size = Extent { length, width, height }
  Game { code: "{size}", size, grams: 100, max_load_grams: bears, must_lie_flat: is_flat }
}

fn arranged(games: [Game], carton: Carton) -> List<Placement>? {
  var budget = Budget { steps: 1_000_000 }
  arrange(games, carton, edit budget)
}

fn fits(games: [Game], carton: Carton) -> Bool { arranged(games, carton) is not none }

test "a game stands on edge only if it may" {
  expect fits([game(30, 20, 10, is_flat: false)], with_room(10, 30, 20))
  expect not fits([game(30, 20, 10)], with_room(10, 30, 20))
  expect fits([game(30, 20, 10)], with_room(20, 30, 10))
}

test "a fragile game goes on top" {
  (fragile, sturdy) = (game(30, 30, 20, bears: 99), game(30, 30, 10, bears: 100))
  expect arranged([fragile, sturdy], with_room(30, 30, 30))?.map(each => each.game)
    == [sturdy, fragile]
  expect not fits([fragile, fragile], with_room(30, 30, 40))
}

test "the bottom of a stack carries all of it" {
  expect fits(List.filled(3, game(30, 30, 10, bears: 200)), with_room(30, 30, 30))
  expect not fits(List.filled(3, game(30, 30, 10, bears: 199)), with_room(30, 30, 30))
}

test "a game can bridge two others, but can't balance on one" {
  (board, pillar) = (game(40, 20, 10, bears: 0), game(15, 20, 10))
  expect fits([board, pillar, pillar], with_room(40, 20, 20))
  expect not fits([board, pillar], with_room(40, 20, 20))
}

test "four games are turned to go around each other" {
  expect fits(List.filled(4, game(30, 20, 10)), with_room(50, 50, 10))
}
