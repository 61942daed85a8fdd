import ./samples { sample_order }

test "an order has an entry for each copy" {
  order = sample_order("post CARDS*2 HARBOR\tCARDS\r\n")
  expect order.games.map(game => game.code) == ["CARDS", "CARDS", "HARBOR", "CARDS"]
}

test "a malformed order is refused" {
  words = each(
    "",
    "post",
    "post CARDS*",
    "post CARDS*0",
    "post CARDS*-1",
    "post CARDS*+1",
    "post CARDS*2*2",
    "post *2",
    "post CAFÉ",
    "pöst CARDS",
    "post {"A".repeat(41)}",
  )
  expect sample_order(words) fails Refusal.bad_request
}

test "an order may have 100 games, and no more" {
  expect sample_order("post CARDS*99 DUEL").games.size == 100

  items = each(
    "CARDS*101",
    "CARDS*100 DUEL",
    "DUEL CARDS*9223372036854775807",
    "CARDS*99999999999999999999",
  )
  expect sample_order("post {items}") fails Refusal.too_many_games
}

test "codes are matched exactly" {
  expect sample_order("post cards") fails Refusal.unknown_game("cards")
}

test "only a datagram that begins with pack and a reference is a request" {
  expect read_request("pack #1042 post CARDS*2\n")?.reference == "#1042"
  expect read_request(each("", "pack", "pack \0", "packs 1 post CARDS", "refused 1 busy")) is none
}
