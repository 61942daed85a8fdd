// Answers the requests that read or change the saved shelf.

import error
import semaphore
import tasks
import server/rules
import server/saved_state
import ./intake { Job }
import ./ledger { Ledger }
import ./offer { Offer }
import ./protocol { Refusal, Request, Wish }
import ./shop { Order, Shop, max_order_size }

pub const database = saved_state.Database<Ledger>.new()

// Changes take turns. A turn is only as long as one save, unless a take has to plan in it.
pub shared port Turns = semaphore.Semaphore

// After this many plans that were out of date when they were ready, a take holds up other changes.
const max_hopeful_tries = 2

// A change may or may not have been saved, so neither `ok` nor `refused` is known to be true.
pub data Unsure {}

fn in_turn<T: Owned>(work: fn() -> T fails Refusal | Unsure) -> T {
  semaphore.with_permit(Turns, () => work()) catch tasks.CancelReason(_) { fail Refusal.busy }
}

// Returns once the change is on disk.
fn save<T: Copy + Owned>(reference: Str, change: pure fn(edit Ledger) -> T fails Refusal) -> T {
  database.change(rules.no_caller(), (ledger, _) => change(edit ledger)) catch error.Error(e) {
    Log.line("request {reference} couldn't be saved: {e}")
    if e.had_no_effect() { fail Refusal.server_error }
    fail Unsure {}
  }
}

pub fn count(stock: Shop, request: Request) -> Text {
  tally = request.tally()
  if database.state().earlier_reply(request.reference, :count(tally)) is some(reply) {
    return reply
  }

  if not stock.cartons.any(carton => carton.code == tally.carton) {
    fail Refusal.unknown_carton(tally.carton)
  }

  in_turn(() => save(request.reference, ledger => ledger.count(request.reference, tally)))
}

pub fn shelf(stock: Shop, request: Request) -> Text {
  if not request.words.is_empty() { fail Refusal.bad_request }
  protocol.shelf_reply(request.reference, stock.cartons, database.state().shelf)
}

pub fn pack(stock: Shop, job: Job) -> Text? {
  reference = job.request.reference
  order = job.request.order(stock)
  _ticket = try intake.ticket_for(job)
  usual = offer.usual(reference, stock.cartons, order)
  counts = copy database.state().shelf
  offer.from_shelf(reference, stock.cartons, order, usual, counts).reply
}

// A take that has been admitted, with its order's usual plan.
type Taking { reference: Text, wish: Wish, order: Order, usual: Offer }

// Plans from the shelf as it stands, and takes the cartons if that's still the plan when it's
// ready.
fn Taking.attempt(self, stock: Shop, has_turn: Bool) -> Text? {
  proved require @order.games.size <= max_order_size
  proved require @usual.is_for(@reference, stock.cartons, @order)

  // These come from one moment, or a repeat could be refused for the cartons that it was given.
  (earlier, counts) = {
    saved = database.state()
    (saved.earlier_reply(@reference, :take(@wish)), copy saved.shelf)
  }

  if earlier is some(reply) { return reply }
  planned = offer.from_shelf(@reference, stock.cartons, @order, @usual, counts)
  if has_turn { @accept(planned) } else { in_turn(() => @accept(planned)) }
}

fn Taking.accept(self, planned: Offer) -> Text? {
  save(@reference, ledger => ledger.accept(@reference, @wish, planned))
}

// This doesn't look at the shop file, which may have changed since the reference was used.
fn reply_if_used(request: Request) -> Text? {
  saved = database.state()
  if not saved.is_used(request.reference) { return none }

  // No take of too many games ever succeeded, so this can't be a repeat. Like any other well-formed
  // request that differs, it's told that its reference is used.
  wish = request.wish() catch :too_many_games { fail Refusal.reference_used }
  saved.earlier_reply(request.reference, :take(wish))
}

pub fn take_order(stock: Shop, job: Job) -> Text? {
  Job { request, .. } = job
  if reply_if_used(request) is some(reply) { return reply }

  order = request.order(stock)
  _ticket = try intake.ticket_for(job)
  usual = offer.usual(request.reference, stock.cartons, order)
  taking = Taking { reference: request.reference, wish: request.wish(), order, usual }
  for _ in 0..max_hopeful_tries {
    if taking.attempt(stock, has_turn: false) is some(reply) { return reply }
  }

  // Only a save whose outcome wasn't known can change the counts during this turn.
  reply = in_turn(() => taking.attempt(stock, has_turn: true)) else fail Refusal.busy
  reply
}

pub fn cancel(request: Request) -> Text {
  if not request.words.is_empty() { fail Refusal.bad_request }
  if not database.state().is_cancelled(request.reference) {
    in_turn(() => save(request.reference, ledger => ledger.cancel(request.reference)))
  }

  protocol.cancel_reply(request.reference)
}
