# Notes

## Open questions
- Rule 21 can take longer than eight seconds. The games with no plentiful carton are planned as an
  order of their own, for which more cartons may be plentiful, and so on, at up to 2 seconds a level.
  With MAILER 17, LONG 16, SMALL 15, SQUARE 14, LARGE 2 and no others,
  `courier CARDS DICE-TIN DUEL MOSAIC TYCOON*8 EMPIRES*3 DUNGEON*2` is refused after 9.5 seconds.
  Stopping sooner could break the rule, so the rule wins. Is that wanted?

## Rules that must always hold
1. Every game that was ordered is packed exactly once, and nothing else is.
2. Every game is inside the padding, and no two games overlap.
3. No game carries more weight than its limit allows.
4. The packer can follow the list from the top: whatever a game rests on is already in the carton,
   and nothing is in its way or left hanging in the air.
5. A game that must lie flat does.
6. The carrier takes every parcel at the price quoted: it's in a stocked carton, it fits the locker,
   and it's not too heavy for the carton or the rate.
7. An order is never turned away as unpackable if there's a way to send it, whatever the counts.
8. No parcel is empty, and each goes by the cheapest rate that takes it.
9. The same games, method and counts always get the same new plan, however busy the server is.
10. With the sample shop, and while no carton is short, an order of up to 40 copies of one game never
    costs more than the same copies asked for as two orders.
11. No carton is promised twice or lost. Each count is its last stocktake, plus the deliveries since
    that haven't been cancelled, plus the cartons of takes cancelled since, less those taken since.
    It's never below 0, however requests are repeated, overlap or are cut off.
12. An order is never refused for want of cartons if the shelf has a separate carton that could send
    each game.
13. An order gets its usual plan, the one that ignores the counts, whenever the shelf can supply it.
14. A change is saved before it's acknowledged, and requests that overlap act as if they came one at
    a time.
15. A `count` or `take` that's among the last 10,000 to succeed is never done again. Its repeat gets
    the same reply, unless it has been cancelled.
16. A delivery is cancelled only once, however often that's asked, and from whichever bench.
17. Cancelling a delivery changes no other carton's count, and no plan that an order has taken.
18. While fewer cartons are left than a delivery brought, cancelling it is refused as
    `out-of-cartons CODE` and changes nothing, unless a stocktake has replaced that delivery.
19. The server doesn't start on data that has lost an acknowledged change, unless its watermark was
    lost too. A crash alone never keeps it from starting.
20. An order of up to 4 games is never refused, or made dearer, for want of a fit that keeps the rules.
21. A carton is plentiful if it's uncounted, or if the shelf has one for every game in the order. An
    order is never refused for want of cartons if those of its games that no plentiful carton can
    send would be accepted as an order of their own.

## Other rules
- A cheaper plan is worth a longer wait, but never a bent rule. With the sample shop, an order of up
  to 10 games may take a second, and one of 100 games two seconds, or twice that if a carton is
  short. One whose games can't be planned together may take eight seconds. Up to 4 games may take a
  tenth of a second.
- A pile needn't be balanced. Three quarters of each game's base is held up, and the packer fills
  the gap under an overhang before putting anything on it.
- A game that bridges others is charged in full to each of them.
- A carton stays upright in a locker.
- Without `--data`, a new request gets `no-shelf` even if it's malformed.
- A malformed request gets `bad-request` even if its reference is used, it has too many games or it
  names something unknown. Any other that differs gets `reference-used`, even if it names something
  unknown, or the take or delivery has been cancelled.
- Two takes are the same if they have the same method and copies, so `DUEL DUEL` repeats `DUEL*2`.
  A repeat needs no place in the quotas.
- A reference's age is from when it first succeeded. A repeat or a cancel doesn't renew it, and a
  take or delivery that's been forgotten can't be cancelled.
- A stocktake replaces the deliveries before it. One of those can still be cancelled, but the count
  stays as it is.
- A carton stays counted, even if the delivery that started its count is cancelled.
- A delivery can be cancelled after its carton has left the shop file.
- A cancelled take's cartons are added to the latest count, even if a stocktake came in between, or
  the carton was uncounted when it was taken.
- Deliveries and cancelled takes may bring a count past 100000.
- Orders are planned in turn, and small ones don't go first.
- Of two splits that cost the same, the one with fewer parcels is chosen. Of two cartons that cost
  the same with their postage, the smaller is tried first.
- A game's load limit is the same whether it lies flat or stands on edge.
- A request that's repeated from the same port while it's still being planned gets one reply for both.
- The games may be listed in any order, and get the same plan.
- Games are only held up from below. The packer fills the gaps beside them, and the server doesn't
  weigh or price that filling apart from the carton's padding.
- The server won't start if the shop file repeats a code within a list, or has a field it doesn't know.
- Orders that are being planned at a shutdown get no plan, and the bench asks again.
