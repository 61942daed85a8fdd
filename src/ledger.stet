// What's saved: the counts, and the requests that changed them.

import server/saved_state
import server/store
import ./offer { Offer }
import ./parcel { carton_codes }
import ./protocol { Asked, Refusal, Tally, Wish }
import ./shelf { Shelf }

const max_receipts = 10_000

// A `count` or `take` that succeeded. `cartons` has a code for each one that a take was given.
data Receipt { asked: Asked, reply: Text, cartons: List<Text> = [], is_cancelled: Bool = false }

// `references` numbers the receipts from the oldest, and `issued` is the next one's number.
pub type Ledger {
  pub readonly shelf: Shelf = Shelf {},
  receipts: store.Table<Text, Receipt> = store.Table(),
  references: store.Table<Int, Text> = store.Table(),
  issued: Int = 0,
}

pub Ledger is store.Tables

pub Ledger is saved_state.Stored {
  fn rules(_before: Ledger, _after: Ledger, edit _tx: saved_state.Tx) {}
}

pub fn Ledger.new() -> Ledger { Ledger {} }

pub fn Ledger.is_used(self, reference: Str) -> Bool { @receipts.has(reference) }

// The reply that this request has already had, or none if its reference is new.
pub fn Ledger.earlier_reply(self, reference: Str, asked: Asked) -> Text? fails Refusal {
  receipt = try @receipts.get(reference)
  if receipt.asked != asked { fail :reference_used }
  if receipt.is_cancelled { fail :cancelled }
  receipt.reply
}

fn Ledger.remember(edit self, reference: Str, take receipt: Receipt) {
  @receipts.insert(reference, receipt)
  @references.insert(@issued, reference)
  if @references.get(@issued - max_receipts) is some(oldest) {
    @receipts.remove(oldest)
    @references.remove(@issued - max_receipts)
  }

  @issued += 1
}

// Records a stocktake or a delivery, unless it's a repeat. Returns the reply.
pub fn Ledger.count(edit self, reference: Str, tally: Tally) -> Text fails Refusal {
  if @earlier_reply(reference, :count(tally)) is some(reply) { return reply }

  before = if tally.is_delivery { @shelf.counts.get(tally.carton) else 0 } else { 0 }
  @shelf.counts[tally.carton] = before + tally.number
  reply = protocol.count_reply(reference, tally.carton, before + tally.number)
  @remember(reference, Receipt { asked: :count(tally), reply })
  reply
}

// Takes the offer's cartons, unless it's a repeat, and returns the reply. Returns none if the
// counts have changed so that the order has to be planned again.
pub fn Ledger.accept(edit self, reference: Str, wish: Wish, offer: Offer) -> Text? fails Refusal {
  if @earlier_reply(reference, :take(wish)) is some(reply) { return reply }
  if not offer.stands(@shelf) { return none }

  @shelf = @shelf.without(offer.parcels)
  @remember(reference, Receipt {
    asked: :take(wish),
    reply: offer.reply,
    cartons: carton_codes(offer.parcels),
  })

  offer.reply
}

// The cartons that a take was given, or none if it has been cancelled.
pub fn Ledger.held_for(self, reference: Str) -> List<Text>? fails Refusal {
  receipt = @receipts.get(reference) else fail :unknown_order
  if receipt.asked is not :take(_) { fail :unknown_order }
  if receipt.is_cancelled { none } else { receipt.cartons }
}

pub fn Ledger.cancel(edit self, reference: Str) fails Refusal {
  cartons = @held_for(reference) else return
  @shelf.put_back(cartons)
  _ = @receipts.update(reference, receipt => { receipt.is_cancelled = true })
}
