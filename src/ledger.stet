// What's saved: the counts, and the requests that changed them.

import server/saved_state
import server/store
import ./offer { Offer }
import ./parcel { carton_codes }
import ./protocol { Asked, Refusal, Tally, Wish }
import ./rules
import ./shelf { Shelf }

const max_receipts = 10_000

// A `count` or `take` that succeeded. `cartons` has a code for each one that a take was given.
data Receipt { asked: Asked, reply: Text, cartons: List<Text> = [], is_cancelled: Bool = false }

// `references` numbers the receipts from the oldest, and `issued` is the next one's number.
pub type Ledger {
  pub readonly shelf: Shelf = Shelf {},
  receipts: store.Table<Text, Receipt> = store.Table(),
  references: store.Table<Int, Text> = store.Table(),
  issued: Int = 0,
  cancels: Int = 0,
}

pub Ledger is store.Tables

pub Ledger is saved_state.Stored {
  fn rules(_before: Ledger, _after: Ledger, edit _tx: saved_state.Tx) {}
}

pub fn Ledger.new() -> Ledger { Ledger {} }

// This goes up by one with each count, take or cancel that changes anything.
pub fn Ledger.changes(self) -> Int { @issued + @cancels }

spec fn Ledger.left(self, code: Str) -> Size? { @shelf.counts.get(code) }

// The request has been done, and gets this reply from now on.
spec fn Ledger.has_done(self, reference: Str, asked: Asked, reply: Text) -> Bool {
  @receipts.row(reference) is some(receipt)
    and receipt.asked == asked
    and receipt.reply == reply
    and not receipt.is_cancelled
}

spec fn Ledger.is_stocktake_at(self, number: Int, carton: Str) -> Bool {
  @references.row(number) is some(reference)
    and @receipts.row(reference) is some(receipt)
    and receipt.asked is :count(tally)
    and not tally.is_delivery
    and tally.carton == carton
}

// A stocktake of the carton is numbered after this reference.
spec fn Ledger.is_recounted(self, reference: Str, carton: Str) -> Bool {
  any number in 0..@issued {
    @is_stocktake_at(number, carton)
      and every later in number..@issued { @references.row(later) != reference }
  }
}

// How many of its carton's count are owed to this delivery.
spec fn Ledger.share_of(self, reference: Str, delivery: Tally) -> Size {
  if @is_recounted(reference, delivery.carton) { 0 } else { delivery.number }
}

pub fn Ledger.is_used(self, reference: Str) -> Bool { @receipts.has(reference) }

// The reply that this request has already had, or none if its reference is new.
pub fn Ledger.earlier_reply(self, reference: Str, asked: Asked) -> Text? fails Refusal {
  claim match @receipts.row(reference) {
    none => succeeds and result is none
    some(known) if known.asked != asked => fails Refusal.reference_used
    some(known) if known.is_cancelled => fails Refusal.cancelled
    some(known) => succeeds and result == known.reply
  }

  receipt = try @receipts.get(reference)
  if receipt.asked != asked { fail :reference_used }
  if receipt.is_cancelled { fail :cancelled }
  receipt.reply
}

fn Ledger.remember(edit self, reference: Str, take receipt: Receipt) {
  claim @receipts.row(reference) is some(row) and identical(row, receipt)
  claim @references.row(old @issued) == reference and @issued == old @issued + 1

  if @references.get(@issued - max_receipts) is some(oldest) {
    @receipts.remove(oldest)
    @references.remove(@issued - max_receipts)
  }

  @receipts.insert(reference, receipt)
  @references.insert(@issued, reference)
  @issued += 1
}

// Records a stocktake or a delivery, unless it's a repeat. Returns the reply.
pub fn Ledger.count(edit self, reference: Str, tally: Tally) -> Text fails Refusal {
  spec is_new = (old @receipts).row(reference) is none
  claim if succeeds { @has_done(reference, :count(tally), result) }
  claim if is_new { @changes() == (old self).changes() + 1 } else { identical(self, old self) }
  claim if is_new {
    succeeds
      and @left(tally.carton) is some(left)
      and left
        == tally.number + (if tally.is_delivery { (old self).left(tally.carton) else 0 } else { 0 })
      and result == "ok {reference} carton {tally.carton} left {left}\n"
  }

  claim every other: Text {
    other == tally.carton or @left(other) == (old self).left(other)
  }

  // If a cancel comes next, it can undo all of this delivery, and nothing of this stocktake.
  claim if is_new and tally.is_delivery { @share_of(reference, tally) == tally.number }
  claim if is_new and not tally.is_delivery and old @issued >= 0 {
    every other: Text { other == reference or @is_recounted(other, tally.carton) }
  }

  if @earlier_reply(reference, :count(tally)) is some(reply) { return reply }

  before = if tally.is_delivery { @shelf.counts.get(tally.carton) else 0 } else { 0 }
  @shelf.counts[tally.carton] = before + tally.number
  reply = protocol.count_reply(reference, tally.carton, before + tally.number)
  @remember(reference, Receipt { asked: :count(tally), reply })
  reply
}

// Takes the offer's cartons, unless it's a repeat, and returns the reply. Returns none if the
// counts have changed so that the order has to be planned again.
pub fn Ledger.accept(edit self, reference: Str, wish: Wish, offer: Offer) -> Text? fails Refusal {
  spec is_taken = (old @receipts).row(reference) is none and offer.stands(old @shelf)
  claim if succeeds and result is some(reply) { @has_done(reference, :take(wish), reply) }
  claim if is_taken { @changes() == (old self).changes() + 1 } else { identical(self, old self) }
  claim if is_taken {
    succeeds and result == offer.reply and every code: Text {
      @left(code)
          == (old self).left(code).map(left => left - rules.cartons_used(code, offer.parcels))
        and @receipts.row(reference) is some(receipt)
        and receipt.cartons.count(each => each == code) == rules.cartons_used(code, offer.parcels)
    }
  }

  if @earlier_reply(reference, :take(wish)) is some(reply) { return reply }
  if not offer.stands(@shelf) { return none }

  @shelf = @shelf.without(offer.parcels)
  @remember(reference, Receipt {
    asked: :take(wish),
    reply: offer.reply,
    cartons: carton_codes(offer.parcels),
  })

  offer.reply
}

// Whether this take or delivery has been cancelled. Nothing else can be.
pub fn Ledger.is_cancelled(self, reference: Str) -> Bool fails Refusal {
  receipt = @receipts.get(reference) else fail :unknown_order
  if receipt.asked is :count(tally) and not tally.is_delivery { fail :unknown_order }
  receipt.is_cancelled
}

fn Receipt.is_stocktake_of(self, carton: Str) -> Bool {
  @asked is :count(tally) and not tally.is_delivery and tally.carton == carton
}

// Receipts are forgotten from the oldest, so all of those after a remembered one are still here.
fn Ledger.has_stocktake_since(self, reference: Str, carton: Str) -> Bool {
  claim result == @is_recounted(reference, carton)

  for number in reverse 0..@issued {
    later = @references.get(number) else panic("every receipt is numbered")
    if later == reference { break }
    if @receipts.read(later, receipt => receipt.is_stocktake_of(carton)) == true { return true }
  }

  false
}

// Puts back a take's cartons or strikes out a delivery's, unless that has been done.
pub fn Ledger.cancel(edit self, reference: Str) fails Refusal {
  spec before = (old @receipts).row(reference)
  claim match before {
    none => fails Refusal.unknown_order
    some(receipt) => match receipt.asked {
      :count(tally) if not tally.is_delivery => fails Refusal.unknown_order
      _ if receipt.is_cancelled => succeeds and identical(self, old self)
      :take(_) => succeeds and every code: Text {
        @left(code)
          == (old self).left(code).map(left => left + receipt.cartons.count(each => each == code))
      }

      :count(delivery) => {
        share = (old self).share_of(reference, delivery)
        had = (old self).left(delivery.carton)
        if had is some(left) and left < share {
          fails Refusal.out_of_cartons(delivery.carton)
        } else {
          succeeds and @left(delivery.carton) == had.map(left => left - share)
        }
      }
    }
  }

  claim if fails { identical(self, old self) }
  claim identical(self, old self) or @changes() == (old self).changes() + 1
  claim if succeeds and before is some(receipt) {
    @receipts.row(reference) is some(row)
      and identical(row, Receipt { ..receipt, is_cancelled: true })
  }

  // No other order's plan changes, and no reference is renewed.
  claim every other: Text {
    other == reference or identical(@receipts.row(other), (old @receipts).row(other))
  }

  claim identical(@references, old @references) and @issued == old @issued

  // No carton becomes unlimited, and striking out a delivery touches no other carton.
  claim every code: Text { (@left(code) is none) == ((old self).left(code) is none) }
  claim if before is some(receipt) and receipt.asked is :count(delivery) {
    every other: Text {
      other == delivery.carton or @left(other) == (old self).left(other)
    }
  }

  if @is_cancelled(reference) { return }
  Receipt { asked, cartons, .. } = @receipts.get(reference) else panic("it was just found")
  match asked {
    :take(_) => @shelf.put_back(cartons)
    // A stocktake has replaced this delivery, so its cartons are no part of the count.
    :count(delivery) if @has_stocktake_since(reference, delivery.carton) => {}
    :count(delivery) => {
      left = @shelf.counts.get(delivery.carton) else panic("a carton stays counted")
      if left < delivery.number { fail :out_of_cartons(delivery.carton) }
      @shelf.counts[delivery.carton] = left - delivery.number
    }
  }

  _ = @receipts.update(reference, receipt => { receipt.is_cancelled = true })
  @cancels += 1
}
