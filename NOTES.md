# Notes

## Rules that must always hold
1. Every game that was ordered is packed exactly once, and nothing else is.
2. Every game is inside the padding, and no two games overlap.
3. No game carries more weight than its limit allows.
4. The packer can follow the list from the top: whatever a game rests on is already in the carton,
   and nothing is in its way or left hanging in the air.
5. A game that must lie flat does.
6. The carrier takes every parcel at the price quoted: it's in a stocked carton, it fits the locker,
   and it's not too heavy for the carton or the rate.
7. An order is never turned away as unpackable if there's a way to send it, whatever the counts.
8. No parcel is empty, and each goes by the cheapest rate that takes it.
9. The same games, method and counts always get the same new plan, however the games are listed and
   however busy the server is.
10. With the sample shop, and while no carton is short, an order of up to 40 copies of one game never
    costs more than the same copies asked for as two orders.
11. No carton is promised twice or lost. Each count is its last stocktake, plus the deliveries since
    that haven't been cancelled, plus the cartons of takes cancelled since, less those taken since.
    It's never below 0, however requests are repeated, overlap or are cut off.
12. An order is never refused for want of cartons if the shelf has a separate carton that could send
    each game, or if those of its games that no plentiful carton can send would be accepted as an
    order of their own. A carton is plentiful if it's uncounted, or if the shelf has one for every
    game in the order. This rule wins even where a refusal then takes over eight seconds.
13. An order gets its usual plan, the one that ignores the counts, whenever the shelf can supply it.
14. A change is saved before it's acknowledged, and requests that overlap act as if they came one at
    a time.
15. A `count` or `take` that's among the last 10,000 to succeed is never done again. Its repeat gets
    the same reply, unless it has been cancelled.
16. A delivery is cancelled only once, however often that's asked, and from whichever bench. Its
    carton stays counted, and no other carton's count or taken plan changes. If a stocktake has
    replaced the delivery, its own count stays too. Otherwise, while fewer cartons are left than it
    brought, the cancel is refused as `out-of-cartons CODE` and changes nothing.
17. The server doesn't start on data that has lost an acknowledged change, unless its watermark was
    lost too. A crash alone never keeps it from starting.
18. An order of up to 4 games is never refused, or made dearer, for want of a fit that keeps the rules.

## Other rules
- A cheaper plan is worth a longer wait, within those that README.md gives, but never a bent rule.
- Of two splits that cost the same, the one with fewer parcels is chosen. Of two cartons that cost
  the same with their postage, the smaller is tried first.
- A game that bridges others is charged in full to each of them, and a game's load limit is the same
  whether it lies flat or stands on edge.
- Games are only held up from below. The packer fills the gaps beside them, and the server doesn't
  weigh or price that filling apart from the carton's padding.
- A request with several faults is refused for the first of these. Without `--data`, all but `pack`
  get `no-shelf`. Then comes `bad-request`, and then `reference-used` for a request that differs from
  the one with its reference, even if that was cancelled. Then comes an order's first fault from the
  left, where an item's unknown code comes before its quantity unless that's 2^63 or more.
- Two takes are the same if they have the same method and copies, so `DUEL DUEL` repeats `DUEL*2`.
  The repeat of a take that has succeeded needs no place in the quotas.
- A request that's repeated from the same port while it's still being planned gets one reply for both.
- A reference's age is from when it first succeeded. A repeat or a cancel doesn't renew it.
- A delivery can be cancelled after its carton has left the shop file.
- Deliveries and cancelled takes may bring a count past 100000.
- The server won't start if the shop file repeats a code within a list, or has a field it doesn't know.
- Orders that are being planned at a shutdown get no plan, and the bench asks again.
