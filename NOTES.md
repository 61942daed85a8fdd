# Notes

## Open questions
None.

## Rules that must always hold
1. Every game that was ordered is packed exactly once, and nothing else is.
2. Every game is inside the padding, and no two games overlap.
3. No game carries more weight than its limit allows.
4. The packer can follow the list from the top: whatever a game rests on is already in the carton,
   and nothing is in its way or left hanging in the air.
5. A game that must lie flat does.
6. The carrier takes every parcel at the price quoted: it's in a stocked carton, it fits the locker,
   and it's not too heavy for the carton or the rate.
7. An order is never turned away as unpackable if there's a way to send it.
8. No parcel is empty, and each goes by the cheapest rate that takes it.
9. The same games by the same method always get the same plan, however busy the server is.
10. With the sample shop, an order of up to 40 copies of one game never costs more than the same
    copies asked for as two orders.

## Other rules
- A cheaper plan is worth a longer wait, but never a bent rule. With the sample shop, an order of up
  to 10 games may take a second, and one of 100 games two seconds. Up to 4 games are answered at once.
- A pile needn't be balanced. Three quarters of each game's base is held up, and the packer fills
  the gap under an overhang before putting anything on it.
- A game that bridges others is charged in full to each of them.
- A carton stays upright in a locker.
- Cartons aren't counted. Every carton in the shop file is taken to be on the shelf.
- Orders are planned in turn, and small ones don't go first.
- Of two splits that cost the same, the one with fewer parcels is chosen. Of two cartons that cost
  the same with their postage, the smaller is tried first.
- A game's load limit is the same whether it lies flat or stands on edge.
- A request that's repeated from the same port while it's still being planned gets one reply for both.
- The games may be listed in any order, and get the same plan.
- Games are only held up from below. The packer fills the gaps beside them, and the server doesn't
  weigh or price that filling apart from the carton's padding.
- The server won't start if the shop file repeats a code within a list, or has a field it doesn't know.
- Orders that are being planned at a shutdown get no plan, and the bench asks again.
