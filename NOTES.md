# Notes

## Open questions
- **Does a pile have to be balanced?** We only ask that three quarters of each game's base is held
  up. So a heavy game can be put on the overhang of a light one, and tip it unless the packer has
  filled the gap beneath. It took a made-up shop to show this: 3 kg on the end of a 300 g board.
  Checking balance would need a rule for it, and could make some orders dearer.
- **Is a cheaper plan worth a longer wait?** Past 4 games the search can miss one. From the sample
  shop, `post DUEL MOSAIC*2 SONGBIRD TOWER TYCOON` costs 1410 cents, and a search that's three times
  as long finds 935. `post HARBOR*14` costs 60 cents more than 15 do. We keep the quick answer, since
  thirty times the effort can take seconds, and saved about 0.1% on drawn orders of 5 or 6 games.
- **Should small orders go ahead of large ones?** We plan them in turn. On 4 cores, one game waited
  4 seconds behind 32 orders of 100 games.
- **How is weight shared when a game bridges two others?** The spec doesn't say, and it depends on
  how the boxes flex. We take the safe side: each support is charged all of it.
- **May a carton go into a locker on its side?** We say no, since games that were packed flat would
  then stand on end, and the weight would fall on other games than it was worked out for.
- **Does "stocked" mean that cartons are counted?** We say no. The server never hears whether a plan
  was used, so every carton in the shop file is taken to be on the shelf.

## Rules that must always hold
1. Every game that was ordered is packed exactly once, and nothing else is.
2. Every game is inside the padding, and no two games overlap.
3. No game carries more weight than its limit allows.
4. The packer can follow the list from the top: whatever a game rests on is already in the carton,
   and nothing is in its way or left hanging in the air.
5. A game that must lie flat does.
6. The carrier takes every parcel at the price quoted: it's in a stocked carton, it fits the locker,
   and it's not too heavy for the carton or the rate.
7. An order is never turned away as unpackable if there's a way to send it.
8. No parcel is empty, and each goes by the cheapest rate that takes it.

## Other rules
- Of two splits that cost the same, the one with fewer parcels is chosen. Of two cartons that cost
  the same with their postage, the smaller is tried first.
- A game's load limit is the same whether it lies flat or stands on edge.
- A request that's repeated from the same port while it's still being planned gets one reply for both.
- The games may be listed in any order, and get the same plan.
- Games are only held up from below. The packer fills the gaps beside them, and the server doesn't
  weigh or price that filling apart from the carton's padding.
- The server won't start if the shop file repeats a code within a list, or has a field it doesn't know.
- Orders that are being planned at a shutdown get no plan, and the bench asks again.
