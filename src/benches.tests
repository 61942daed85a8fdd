// What the benches say to the real server, in the tests that run it on a simulated network.
import tasks
import server/scenarios { udp_connect_to, wait, write_bytes }

// Sends a datagram, unless it's empty, and returns the next one that arrives within a second.
pub fn ask(sender: Str, request: Str) -> Text {
  udp_connect_to(sender, 8090)
  write_bytes(sender, request, 1s).bytes().utf8_lossy()
}

// Sends each from a bench of its own, all at once.
pub fn ask_together(requests: [Text]) -> List<Text> {
  tasks.map_index(requests.size, n => ask("bench-{n}", requests[n]))
}

// Starts each bench one `gap` after the last, whether or not that has had its reply.
pub fn staggered(gap: Duration, benches: Size, act: concurrent fn(Size) -> Text) -> List<Text> {
  tasks.map_index(benches, n => {
    wait(gap * n)
    act(n)
  })
}

// The second request arrives while a slow disk is still saving the first.
pub fn ask_during(first: Str, second: Str) -> List<Text> {
  staggered(100ms, 2, n => ask("bench-{n}", [first, second][n]))
}

// The cartons that are counted, as `CODE N CODE N…`.
pub fn counted() -> Text {
  ask("clerk", "shelf s")
    .lines()
    .filter(line => line.contains(" left "))
    .map(line => line.replace("carton ", "").replace(" left", ""))
    .join(" ")
}

// The price and the cartons of a plan.
pub fn summary(reply: Str) -> Text {
  words = reply.lines().map(line => line.words().list())
  cartons = words.filter(line => line[0] == "parcel").map(line => line[3]).sorted()
  "{words[0][5]} {cartons.join(" ")}"
}

// Records a stocktake for each of `CARTON N CARTON N…`. Its reference is made of those two words,
// so a test can't record the same one twice.
pub fn record_stocktakes(counts: Str) {
  for pair in counts.words().list().chunks(2) {
    (carton, left, reference) = (pair[0], pair[1], "stock-{pair[0]}-{pair[1]}")
    expect ask("bench", "count {reference} {carton} {left}")
      == "ok {reference} carton {carton} left {left}\n"
  }
}
