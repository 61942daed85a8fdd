# Notes

## Open questions
- **How is weight shared when a game bridges two others?** The spec doesn't say, and it depends on
  how the boxes flex. We take the safe side: each support is charged all of it.
- **May a carton go into a locker on its side?** We say no, since games that were packed flat would
  then stand on end, and the weight would fall on other games than it was worked out for.
- **Does "stocked" mean that cartons are counted?** We say no. The server never hears whether a plan
  was used, so every carton in the shop file is taken to be on the shelf.

## Rules that must always hold
1. Every game that was ordered is packed exactly once, and nothing else is.
2. Every game is inside the padding, and no two games overlap.
3. No game carries more weight than its limit allows.
4. The packer can follow the list from the top: whatever a game rests on is already in the carton,
   and nothing is in its way or left hanging in the air.
5. A game that must lie flat does.
6. The carrier takes every parcel at the price quoted: it's in a stocked carton, it fits the locker,
   and it's not too heavy for the carton or the rate.
7. An order is never turned away as unpackable if there's a way to send it.
8. No parcel is empty, and each goes by the cheapest rate that takes it.

## Other rules
- Of two splits that cost the same, the one with fewer parcels is chosen. Of two cartons that cost
  the same with their postage, the smaller is tried first.
- A request that's repeated from the same port while it's still being planned gets one reply for both.
- The games may be listed in any order, and get the same plan.
- Games are only held up from below. The packer fills the gaps beside them, and the server doesn't
  weigh or price that filling apart from the carton's padding.
- The server won't start if the shop file repeats a code within a list, or has a field it doesn't know.
- Orders that are being planned at a shutdown get no plan, and the bench asks again.
