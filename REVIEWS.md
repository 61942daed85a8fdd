# Reviews

## 2027-01-09, at ec66d47
One bug that matters, and one that's harmless. Every case uses the built server, shop.json and an empty data folder.

### Bugs
**1. A large order is refused as `out-of-cartons`, though the shelf has plenty of room for it.**

    count s WIDE 0
    count l LARGE 3
    take w locker DUEL*14 MOSAIC*7 RAILWAYS*13 TYCOON*6

- **It replied** `refused w out-of-cartons LARGE`.
- **The right answer is a plan.** The order needs just one of the three LARGE, and the other eight cartons are uncounted, so unlimited. The server shows this itself. After `count l1 LARGE 1`, `take b locker TYCOON*6` gets that LARGE for 739, and `take a locker DUEL*14 MOSAIC*7 RAILWAYS*13` then gets 5 CUBE and a DOUBLE for 3874.
- **Why it's a bug.** README.md allows a refusal when the packing is tight, and for an order that's too large to weigh, when "the shelf has little or no room to spare". Nothing is tight here: `TYCOON*7` fits in one LARGE too. The bench is told that a carton has run out when it has three times what it needs.

It isn't rare. With WIDE at 0, these are refused too:

| Order | LARGE on the shelf | LARGE that it needs, as two takes |
|-|-|-|
| `locker MOSAIC*9 RAILWAYS*4 SONGBIRD*7 TYCOON*5` | 2 | 1 |
| `post DICE-TIN*11 DUEL*11 MOSAIC*23 SONGBIRD*8 TYCOON*7` | 4 | 1 |
| `post HARBOR*50 TYCOON*50` | 12 | 8 |

I drew 653 orders of 16 to 60 games, most of them with TYCOON. Each shelf had 200 of one small carton, and one more of a large carton than the games that don't fit the small one need. Of those, 87 were refused, the smallest with 20 games.

**2. A malformed take can get `reference-used`.** After `take b post HARBOR`, `take b post HARBOR*101 **` gets `refused b reference-used`. NOTES.md says that a malformed request gets `bad-request` even if its reference is used. Nothing is changed either way.

### For the owner to decide
These follow the written rules or are named as gaps, but could hurt.
- **One of README's cures for a wrong delivery invents a carton.** It says to cancel the takes first, "or do a stocktake". Try `count d LONG +10` when none came, `take t courier PLAYMAT`, `count s LONG 0` and `cancel d`. The packer has no carton, and so sends `cancel t`. The shelf then shows 1 LONG, and the next take is promised it. Should README say to cancel such takes before the stocktake?
- **A cancel says `ok` whether or not it changed the count.** After `count d1 SQUARE +500` and a stocktake of 50, `cancel d1` leaves 50. Someone who doesn't know of the stocktake then records the corrected `+50`, and the count is 100. Should the cancel's reply give the count?
- **A data file that's cut short after a crash is accepted.** I recorded 50 deliveries of one carton, killed the server, and cut off the second half of the records in `state.1`. It started with a count of 19, and logged only that it had removed 108 bytes. README says that damaged data is refused, and after a clean stop it is. The store can't tell this from a write that the crash cut off, and there are no backups.
- **A tight fit is refused outright.** With one LARGE and no other carton, README's `locker CARDS DUEL DUNGEON MEADOWS*2 RAILWAYS SONGBIRD SPIES TOWER` gets `out-of-cartons MAILER`, though README says that a LARGE holds it. With exactly the cartons of a known plan, orders of 20 games or more were refused too, as README warns.
- **Large takes hold up the other benches.** With 32 takes of 60 games competing for the same cartons, the last was answered after 26 seconds, and a `count` waited up to 5. With 256 takes of 100 games, the last took 86 seconds.

### What else I tried, and found nothing
- **Plans.** A checker of my own read about 85,000 plans from short shelves, nearly all for up to 4 games, and some for up to 100. None broke a rule or a count. Listing the games in another order never changed a reply. In about 1,100 drawn orders of 5 to 25 games and 100,000 smaller ones, from shelves with low counts, dividing the order by kind never beat its price or its refusal.
- **Fits off the search's lines.** For up to 4 games in each sample carton, a search that also lines games up on the right and the back found no fit that the server had missed.
- **The shelf.** 60,000 drawn counts, takes, cancels and repeats matched a model after every request, across six restarts and at the edge of the 10,000 references. Eight benches then sent the same takes, deliveries and cancels at once, through 25 kills, and the counts added up.
- **The data folder.** A changed byte in the records, a missing or empty `state.1`, and a second server through a link were all refused. When the folder was replaced while in use, nothing more was acknowledged.
- **Odd datagrams:** signs, leading zeros, huge numbers, bytes that aren't ASCII, two requests in one, 60 KB of codes, and the server's own replies.
