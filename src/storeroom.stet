// Answers the requests that read or change the saved shelf.

import error
import server/rules as store_rules
import server/saved_state
import ./intake { Job }
import ./ledger { Ledger }
import ./offer
import ./protocol { Refusal, Request }
import ./shop { Shop }

pub const database = saved_state.Database<Ledger>.new()

// A change may or may not have been saved, so neither `ok` nor `refused` is known to be true.
pub data Unsure {}

// Returns once the change is on disk.
fn save<T: Copy + Owned>(reference: Str, change: pure fn(edit Ledger) -> T fails Refusal) -> T {
  database.change(
    store_rules.no_caller(),
    (ledger, _) => change(edit ledger),
  ) catch error.Error(e) {
    Log.line("request {reference} couldn't be saved: {e}")
    if e.had_no_effect() { fail Refusal.server_error }
    fail Unsure {}
  }
}

pub fn count(stock: Shop, request: Request) -> Text {
  tally = request.tally()
  if database.state().earlier_reply(request.reference, :count(tally)) is some(reply) {
    return reply
  }

  if not stock.cartons.any(carton => carton.code == tally.carton) {
    fail Refusal.unknown_carton(tally.carton)
  }

  save(request.reference, ledger => ledger.count(request.reference, tally))
}

pub fn shelf(stock: Shop, request: Request) -> Text {
  if not request.words.is_empty() { fail Refusal.bad_request }
  protocol.shelf_reply(request.reference, stock.cartons, database.state().shelf)
}

pub fn pack(stock: Shop, job: Job) -> Text? {
  reference = job.request.reference
  order = job.request.order(stock)
  _ticket = try intake.ticket_for(job)
  usual = offer.usual(reference, stock.cartons, order)
  counts = copy database.state().shelf
  offer.from_shelf(reference, stock.cartons, order, usual, counts).reply
}
