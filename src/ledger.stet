// What's saved: the counts, and the requests that changed them.

import server/saved_state
import server/store
import ./protocol { Asked, Refusal, Tally }
import ./shelf { Shelf }

const max_receipts = 10_000

// A `count` or `take` that succeeded.
data Receipt { asked: Asked, reply: Text }

// `references` numbers the receipts from the oldest, and `issued` is the next one's number.
pub type Ledger {
  pub readonly shelf: Shelf = Shelf {},
  receipts: store.Table<Text, Receipt> = store.Table(),
  references: store.Table<Int, Text> = store.Table(),
  issued: Int = 0,
}

pub Ledger is store.Tables

pub Ledger is saved_state.Stored {
  fn rules(_before: Ledger, _after: Ledger, edit _tx: saved_state.Tx) {}
}

pub fn Ledger.new() -> Ledger { Ledger {} }

// The reply that this request has already had, or none if its reference is new.
pub fn Ledger.earlier_reply(self, reference: Str, asked: Asked) -> Text? fails Refusal {
  receipt = try @receipts.get(reference)
  if receipt.asked != asked { fail :reference_used }
  receipt.reply
}

fn Ledger.remember(edit self, reference: Str, take receipt: Receipt) {
  @receipts.insert(reference, receipt)
  @references.insert(@issued, reference)
  if @references.get(@issued - max_receipts) is some(oldest) {
    @receipts.remove(oldest)
    @references.remove(@issued - max_receipts)
  }

  @issued += 1
}

// Records a stocktake or a delivery, unless it's a repeat. Returns the reply.
pub fn Ledger.count(edit self, reference: Str, tally: Tally) -> Text fails Refusal {
  if @earlier_reply(reference, :count(tally)) is some(reply) { return reply }

  before = if tally.is_delivery { @shelf.counts.get(tally.carton) else 0 } else { 0 }
  @shelf.counts[tally.carton] = before + tally.number
  reply = protocol.count_reply(reference, tally.carton, before + tally.number)
  @remember(reference, Receipt { asked: :count(tally), reply })
  reply
}
