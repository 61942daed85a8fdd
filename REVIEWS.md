# Reviews

## 2027-01-09, at ec66d47
One bug that matters, and one that's harmless. Every case uses the built server, shop.json and an empty data folder.

### Bugs
**1. A large order is refused as `out-of-cartons`, though the shelf has plenty of room for it.**

    count s WIDE 0
    count l LARGE 3
    take w locker DUEL*14 MOSAIC*7 RAILWAYS*13 TYCOON*6

- **It replied** `refused w out-of-cartons LARGE`.
- **The right answer is a plan.** The order needs just one of the three LARGE, and the other eight cartons are uncounted, so unlimited. The server shows this itself. After `count l1 LARGE 1`, `take b locker TYCOON*6` gets that LARGE for 739, and `take a locker DUEL*14 MOSAIC*7 RAILWAYS*13` then gets 5 CUBE and a DOUBLE for 3874.
- **Why it's a bug.** README.md allows a refusal when the packing is tight, and for an order that's too large to weigh, when "the shelf has little or no room to spare". Nothing is tight here: `TYCOON*7` fits in one LARGE too. The bench is told that a carton has run out when it has three times what it needs.

It isn't rare. With WIDE at 0, these are refused too:

| Order | LARGE on the shelf | LARGE that it needs, as two takes |
|-|-|-|
| `locker MOSAIC*9 RAILWAYS*4 SONGBIRD*7 TYCOON*5` | 2 | 1 |
| `post DICE-TIN*11 DUEL*11 MOSAIC*23 SONGBIRD*8 TYCOON*7` | 4 | 1 |
| `post HARBOR*50 TYCOON*50` | 12 | 8 |

I drew 653 orders of 16 to 60 games, most of them with TYCOON. Each shelf had 200 of one small carton, and one more of a large carton than the games that don't fit the small one need. Of those, 87 were refused, the smallest with 20 games.

**2. A malformed take can get `reference-used`.** After `take b post HARBOR`, `take b post HARBOR*101 **` gets `refused b reference-used`. NOTES.md says that a malformed request gets `bad-request` even if its reference is used. Nothing is changed either way.

### For the owner to decide
These follow the written rules or are named as gaps, but could hurt.
- **One of README's cures for a wrong delivery invents a carton.** It says to cancel the takes first, "or do a stocktake". Try `count d LONG +10` when none came, `take t courier PLAYMAT`, `count s LONG 0` and `cancel d`. The packer has no carton, and so sends `cancel t`. The shelf then shows 1 LONG, and the next take is promised it. Should README say to cancel such takes before the stocktake?
- **A cancel says `ok` whether or not it changed the count.** After `count d1 SQUARE +500` and a stocktake of 50, `cancel d1` leaves 50. Someone who doesn't know of the stocktake then records the corrected `+50`, and the count is 100. Should the cancel's reply give the count?
- **A data file that's cut short after a crash is accepted.** I recorded 50 deliveries of one carton, killed the server, and cut off the second half of the records in `state.1`. It started with a count of 19, and logged only that it had removed 108 bytes. README says that damaged data is refused, and after a clean stop it is. The store can't tell this from a write that the crash cut off, and there are no backups.
- **A tight fit is refused outright.** With one LARGE and no other carton, README's `locker CARDS DUEL DUNGEON MEADOWS*2 RAILWAYS SONGBIRD SPIES TOWER` gets `out-of-cartons MAILER`, though README says that a LARGE holds it. With exactly the cartons of a known plan, orders of 20 games or more were refused too, as README warns.
- **Large takes hold up the other benches.** With 32 takes of 60 games competing for the same cartons, the last was answered after 26 seconds, and a `count` waited up to 5. With 256 takes of 100 games, the last took 86 seconds.

### What else I tried, and found nothing
- **Plans.** A checker of my own read about 85,000 plans from short shelves, nearly all for up to 4 games, and some for up to 100. None broke a rule or a count. Listing the games in another order never changed a reply. In about 1,100 drawn orders of 5 to 25 games and 100,000 smaller ones, from shelves with low counts, dividing the order by kind never beat its price or its refusal.
- **Fits off the search's lines.** For up to 4 games in each sample carton, a search that also lines games up on the right and the back found no fit that the server had missed.
- **The shelf.** 60,000 drawn counts, takes, cancels and repeats matched a model after every request, across six restarts and at the edge of the 10,000 references. Eight benches then sent the same takes, deliveries and cancels at once, through 25 kills, and the counts added up.
- **The data folder.** A changed byte in the records, a missing or empty `state.1`, and a second server through a link were all refused. When the folder was replaced while in use, nothing more was acknowledged.
- **Odd datagrams:** signs, leading zeros, huge numbers, bytes that aren't ASCII, two requests in one, 60 KB of codes, and the server's own replies.

## 2027-01-09, a second review, at 45eb045
One narrow bug, and nothing that loses data. The code hasn't changed since the review above, so its two bugs are still open. Unless it says otherwise, each case uses the built server, shop.json and an empty data folder.

### Bugs
**1. An order of 3 or 4 games is refused as `out-of-cartons`, though a carton on the shelf holds it.** Count WIDE as 1 and the other nine cartons as 0. Then send:

    take a post DUEL RAILWAYS SPIES

- **It replied** `refused a out-of-cartons CUBE`. With a TOWER added, the order is accepted, in that same WIDE.
- **The right answer is the WIDE, for 845.** This keeps every rule, with over 80% of each base held up:

      place 1 RAILWAYS flat at 50,15,15 size 298x298x80 on floor
      place 2 DUEL flat at 15,15,95 size 203x203x51 on 1
      place 3 SPIES flat at 218,15,95 size 160x230x55 on 1

- **Why it's a bug.** README.md's "When a carton is short" allows a missed packing to refuse "an order of 5 or more", and says that for up to 4 games every choice of cartons is weighed. Elsewhere it says that fits off the search's lines are never tried, but only as a reason for a dearer plan. A bench that trusts it will hold back an order that could go.

It's rare. I tried every group of 2 to 4 sample games in every carton, and found 14 that fit and are refused: 13 in a WIDE, and the one below in a LARGE. Five of them have 3 games.

### For the owner to decide
- **The same missed fits cost money on a full shelf, and sometimes a whole parcel.** README names this gap, but gives no figure. `pack x locker RAILWAYS SONGBIRD TOWER TYCOON` gets two parcels for 1198, and one LARGE takes it for 739:

      place 1 SONGBIRD flat at 35,20,20 size 296x296x78 on floor
      place 2 TOWER standing at 20,20,98 size 80x280x80 on 1
      place 3 RAILWAYS flat at 100,20,98 size 298x298x80 on 1
      place 4 TYCOON flat at 20,20,178 size 400x267x51 on 2,3

  A search that may put a game at any millimeter beat 25 of 3,676 drawn orders of 5 to 7 games, and 23 of them by 455 to 775 cents. README's figure is 7 of 3,000, with none under 9 games. Are such fits wanted? They rely on overhangs.
- **Filling under an overhang can load a game that may carry nothing.** README tells the packer to fill that gap, and the server doesn't ask what the filling stands on. In `pack x post CARDS*2 GLASS-CHESS TOWER`, two CARDS are piled on the TOWER, and the lower one sticks out 20 mm above the GLASS-CHESS, whose limit is 0. The weight is slight here. Of about 2,500 plans for 3 to 9 games, 6 had an overhang with a game on it above a GLASS-CHESS. Should that be forbidden, or should the packer leave such a gap empty?
- **A take can be told `busy` and still take its cartons.** I sent one take of 100 games ten times while it was being planned, each from a new port, as a script that opens a socket for each try would. The last two got `busy`, and the first eight got the plan, which was taken once. A bench that gives up at `busy` would leave the count too low. Should README say to ask again until the answer is something else, as it does for `server-error`?

### What else I tried, and found nothing
- **Copies of one game.** For every sample game and method, 1 to 100 copies never cost more than two orders of them, or than more copies. Plain stacks beat only `CARDS*56` to `CARDS*59`, by 45 to 170 cents, which is README's tight fit.
- **Mixtures.** Dividing 143 orders of 13 to 20 games in two beat 2 of them, by about 3%. About 420 orders that are small enough to weigh were each quoted from four shelves, and none was refused or dearer where its plan from another shelf would have done. The slowest took about 2 seconds for 10 games and 3.7 for more, which is over README's figures, and about at the limits in NOTES.md.
- **Other shop files.** With up to 400 cartons, or 60 weight bands, no order took over 5 seconds. The largest sizes and prices, free cartons, weightless games, empty lists, a BOM and CRLF all worked. A file that was cut short or doubled, or had a fraction or a repeated field, was refused with its reason. `shelf` gets `server-error` with 1,200 cartons of 40-character codes, whose list outgrows a datagram.
- **A failing disk under the real server:** a limit on file size, failed writes, failed syncs and slow syncs, during takes, deliveries and cancels. Nothing was done twice or lost, it recovered without a restart, and the counts were right after a kill.
- **Old data.** Folders written by the build from before the ticket, and then stopped or killed, opened and had their deliveries cancelled rightly.
- **Running it.** SIGTERM during 64 large takes kept just the 9 that were answered. After a burst of 20,000 deliveries, the count matched the replies. I also tried two different takes racing for one reference, a second server on the same port, and one data folder inside another.
