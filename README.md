# Which Box for This Order
A UDP server for a board game shop's packing bench. Send it an order's item codes and its delivery method, and it replies with the cheapest cartons that it can pack, and where each game goes. It splits the order when that's cheaper or necessary. It can also count the cartons on the shelf, for all the benches together.

## Running it
    stet build -o tmp/whichbox
    tmp/whichbox --listen 127.0.0.1:7070 --shop shop.json --data data

Then, in another bash:

    exec 3<>/dev/udp/127.0.0.1/7070
    echo 'pack 1043 courier PLAYMAT SONGBIRD SPIES' >&3
    dd bs=64k count=1 status=none <&3

The reply is:

    ok 1043 parcels 2 cents 1575
    parcel 1 carton DOUBLE rate 5kg grams 3130 cents 795
    place 1 SONGBIRD flat at 12,12,12 size 296x296x78 on floor
    place 2 SPIES flat at 12,12,90 size 230x160x55 on 1
    parcel 2 carton LONG rate 5kg grams 950 cents 780
    place 1 PLAYMAT flat at 15,15,15 size 630x75x75 on floor

Listen only on the shop's own network. Nobody signs in, and a reply is larger than its request, so on an open network a forged sender could use it to flood someone else. SIGTERM stops the server. It exits with 2 for a bad option or shop file, and with 1 if it can't listen, or can't close its data.

`--data FOLDER` is where the shelf is kept. Without it nothing is counted or saved, and only `pack` is answered. Each change is on disk before it's acknowledged. If the data is damaged, or another server is using it, the server exits with 2. A missing or empty folder starts an empty shelf, unless `DATA_THERE=1` is set. The server makes no backups, and says so in its log. Copy the whole folder, while the server isn't running.

**Data that has lost its end is refused, even after a crash.** The file `watermark` in the folder counts the changes, and is synced before each is acknowledged. A crash alone never keeps the server from starting. If the data is refused, restore a copy. Or, to go on with what's left, remove `watermark` and any `state.end`, and do a stocktake of every carton before the benches start. The lost requests are then unknown, so don't repeat them.

A lost end can't be noticed after a crash if `watermark` was also removed, garbled or put back to an older copy, or if the crash was in a release that didn't keep that file. A garbled one is logged, and the server starts, since a power failure could do that. After any of these, or after restoring a copy, do a stocktake.

## The protocol
A request is one datagram of ASCII words, and so is its reply.

    pack REFERENCE METHOD CODE CODE*QUANTITY ...
    take REFERENCE METHOD CODE CODE*QUANTITY ...
    cancel REFERENCE
    count REFERENCE CARTON N
    count REFERENCE CARTON +N
    shelf REFERENCE

REFERENCE is the bench's name for the request, and the reply repeats it. References and codes have 1 to 40 characters, with no space or `*`, and their case matters. A datagram that doesn't begin with one of those five words and a reference gets no reply. If no reply comes, ask again.

### Plans
`pack` is a quote from the shelf as it stands, and takes nothing. The same games, method and counts always get the same plan.

A plan has a `parcel` line for each carton, with its packed weight and its price, which is the carton and the postage together. Its `place` lines follow, in placing order:
- `at X,Y,Z` is the game's left, front, bottom corner, in millimeters from that corner of the carton's inside. The carton's length runs from left to right.
- `size` is the game as it's placed: left to right, front to back, and upward.
- `on` lists the steps that it rests on, or is `floor` for the bottom padding.

**When you pack, fill the gap under an overhang before you put anything on it.** Up to a quarter of a game's base may stick out past its supports, and the server doesn't check that a pile is balanced.

### The shelf
- `count` records a stocktake, or with `+N` a delivery. N is 0 to 100000, and the reply is `ok REFERENCE carton CARTON left TOTAL`. A carton that's never been counted is unlimited, and a delivery starts it from 0. One that leaves the shop file keeps its count.
- `shelf` replies `ok REFERENCE cartons N`, and then `carton CODE left N` or `carton CODE uncounted` for each carton, in the shop file's order.
- `take` replies as `pack` would, and takes the plan's cartons off the shelf, all or none.
- `cancel` undoes a take or a delivery, only once, and replies `ok REFERENCE cancelled` each time. A stocktake can't be cancelled.
  - A take's cartons are added to the count as it now stands, and uncounted cartons stay uncounted.
  - A delivery is struck out, so that its cartons are no longer counted. The carton stays counted, and no take's plan changes. If the carton has had a stocktake since, that has already replaced the delivery, and the count stays as it is. The corrected delivery needs a new reference.

**In a stocktake, count just what's on the shelf.** Leave out the cartons that were taken for an order, which are at the bench. If that take is cancelled, the server adds them to your count.

**A delivery can't be cancelled while that would put the count below 0,** and the refusal is `out-of-cartons CODE`. Say that `+500` was typed for `+50` on an empty shelf, and 3 have been taken. Record the `+50` first and then cancel, which leaves 47.

**If cartons were taken that never arrived, cancel those takes first, before any stocktake.** Then cancel the delivery. A take that's cancelled after the stocktake is added to it, and the shelf would show cartons that don't exist. If that has happened, do the stocktake again.

A `count` or `take` that succeeded is remembered by its reference. The same request again, from any bench and with its games in any order, gets the same reply and changes nothing, even if the shop file has changed. The last 10,000 such references are kept. An older one is new again, and can't be cancelled. Refusals aren't remembered, and `pack` and `shelf` may use any reference.

Requests that overlap act as if they came one at a time. So a `cancel` that overtakes its take or delivery gets `unknown-order`: wait for that reply first. If the disk fails so that a change may or may not have been saved, or `watermark` can't be written, there's no reply. Ask again until the answer is something other than `server-error`.

### Refusals
A refusal is `refused REFERENCE` and a reason:

| Reason | Meaning |
|-|-|
| `bad-request` | A word is missing, extra or malformed |
| `unknown-method CODE`, `unknown-game CODE`, `unknown-carton CODE` | The shop file doesn't list it |
| `too-many-games 100` | An order may have 100 games, counting copies |
| `no-carton CODE` | This game can't go by this method in any carton, even alone, whatever the counts |
| `out-of-cartons CODE` | No plan was found within the counts. This is the first carton in the shop file of which the usual plan needs more than are left. For a `cancel`, fewer are left than the delivery brought |
| `reference-used` | A different `count` or `take` has this reference |
| `cancelled` | This take or delivery has been cancelled |
| `unknown-order` | There's no take or delivery with this reference to cancel |
| `no-shelf` | The server was started without `--data` |
| `busy` | 8 orders from this address, or 256 in all, are being planned, counting both `pack` and `take`. Ask again shortly |
| `server-error` | Something went wrong, such as a full disk, and the server has logged it. If a take's plan was too long to send, its cartons are still taken, so cancel it |

## The shop file
[shop.json](shop.json) is a sample. It's read once, at the start. Sizes are whole millimeters up to 10,000, weights are grams up to 1,000,000, and every field is required.
- **games:** `size` is the game lying lid up. `max_load_grams` is the most that may be stacked on it. Unless `must_lie_flat` is true, it may stand on any edge.
- **cartons:** `padding` is the thickness on each of the six sides. `grams` and `cents` include the padding, and `max_grams` limits the packed carton.
- **methods:** each has `rates`, such as weight bands or locker sizes. A parcel goes by the cheapest one whose `max_size` and `max_grams` it meets. The carton may be turned to fit, but stays upright.

## How cheap, and how fast
Finding the very cheapest packing is too hard in general, so the search has a budget, and can miss one.
- For up to 4 games in a carton, it tries every order and orientation, with each game's left and front lined up on the padding or on another game. If that fails, it tries them at every millimeter, so an order of up to 4 games misses no fit. For more, it varies a quick packing that's lined up.
- It weighs every way to split an order of up to 10 games. For a larger one, it first drafts a few splits and repacks their parcels in pairs.
- Then it weighs every split of a larger order too, if that has at most 12 games, or is mostly copies: any number of one game, 37 each of two, 11 each of three or 5 each of four. Past that, it tries the order in two to four like parts, and weighs a few parcels at a time.
- While the budget lasts, groups of games that would save money by sharing a carton get longer and longer searches.
- If the budget runs out, a larger order keeps the best plan so far, and a first split is finished in a hurry. That never happens to an order of up to 4 games.
- Last, each parcel's games are tried in the cartons that are cheaper, or smaller for the price, with a budget of their own.

With the sample shop, and while no carton is short, up to 40 copies of one game never cost more than the same copies in two orders.

**Where it can still miss.** The figures are for drawn orders from the sample shop.
- **Five or more games that only just fit in a carton** may be split, or sent in a dearer one. Other searches beat it on 7 of 3,000 orders of 5 to 10 games, and all 7 had 9 or 10. For one, `locker CARDS DUEL DUNGEON MEADOWS*2 RAILWAYS SONGBIRD SPIES TOWER` costs 1123 cents, though one LARGE holds it for 739.
- **A large mixture may be cheaper as two orders,** since the budget ends before every split is weighed. Dividing each order in three different ways beat 16 of 200 orders of 31 to 100 games of two to five kinds. It beat none of 300 with 11 to 30 games of two to four kinds.
- **An order of more than 12 games, of many kinds,** is only improved a few parcels at a time, and is often a little dearer than it could be.
- **A fit of five or more games that needs one off those lines,** such as two that overhang a smaller game on both sides, is never tried. That can cost a whole parcel, or cause a refusal when a carton is short.

With the sample shop, an order of up to 4 games takes a few milliseconds at most. Half of those of 5 to 10 games take a few milliseconds, and the rest up to about 0.7 seconds. A larger one takes up to about 1.4 seconds. In made-up shops with up to 60 cartons, drawn orders have taken up to about 3 seconds and 145 MB. Orders of 100 different games, half of them bulky and fragile, that were built to be slow in such a shop have taken 6 to 14 seconds. Orders wait their turn for a core, so a small one can be held up by large ones.

### When a carton is short
An order's *usual plan* is the one above, which ignores the counts. If the shelf can supply it, it's the plan, and takes no longer. Otherwise the search runs again within the counts, with a budget of its own. The server also tries keeping what it can of the usual plan, and sends the cheaper of the two. For up to 4 games, every split and choice of cartons is weighed. Larger orders are weighed as above, while the budget lasts.

If that finds no plan, the order is planned in two parts. A carton is *plentiful* if it's uncounted, or if the shelf has one for every game in the order. The games that no plentiful carton can send are planned first, just as an order of their own would be, and the others from what's left. If no game has a plentiful carton, the first part is the games with the fewest cartons to choose from, and both parts get a shorter search.

**An order is never refused if the shelf has a separate carton that could send each game, or if its games that no plentiful carton can send would be accepted on their own.** But if games have to share, **an order of 5 or more may be refused though a tight packing exists:**
- when five or more games would only just fit in a carton, or only off the search's lines, and it misses that
- when the budget ends before every split has been weighed
- when the order is too large to weigh, and the shelf has little or no room to spare. Cartons are then filled one after another, and the last games may not fit in the last cartons.

Of 390 orders of 16 to 100 games, from shelves that had the cartons of a known plan and few or none to spare, 7 were refused, and 6 of those had none to spare. Dividing the order by hand may then get it sent.

With the sample shop, an order that's short of cartons takes a few milliseconds for up to 4 games, up to about 1.6 seconds for 10, and up to about 2.8 seconds for more. Drawn ones that were refused, or planned in parts, have taken up to about 4 seconds. But the first part may need parts of its own, if more cartons are plentiful for its fewer games, and each such level takes up to about 2 seconds more. **With four levels or more, a refusal can take over eight seconds:** a shelf that was built to have five took 9.5. A `take` is planned again if the counts that matter to it change meanwhile. On its third try, other changes wait for it, though quotes don't. 10,000 remembered takes of 100 parcels each took 180 MB of memory and 140 MB of disk. Cancelling the oldest of 10,000 references takes about 3 milliseconds if it's a delivery.

## What's proved
These hold for every shop and every order that the server accepts.

**Reading a request.** A well-formed order for up to 100 games that the shop lists is accepted, and nothing else is. It's read as just the method and the copies that it names. A count is accepted if it's well formed and not otherwise, and is read as the carton and the number that it names. The reader refuses an order or a count as `bad-request` just when it's malformed, whatever else is wrong with it. No datagram can make the reader panic.

**Planning.** If each game could be sent on its own, the search always finds a usual plan. Otherwise the reply is `no-carton` and names an ordered game that can't be sent, and no plan could have met the rules below. In every plan:
- Each game is packed exactly as many times as it was ordered.
- Each game has its true size, is inside the padding, overlaps no other, and lies flat if it must.
- No game's limit is exceeded by the whole weight of all that rests on it, directly or through others.
- Each game's supports come before it, nothing placed earlier is above it, and it's on the floor or has three quarters of its base held up. Whether a pile is balanced isn't checked.
- Each carton is in the shop file, is neither empty nor too heavy, and goes by the cheapest rate of the order's method that takes its weight and size.

Each plan is also inspected for those rules before it's sent. The inspection is proved to catch any plan that breaks one, and the search is proved never to make such a plan.

**Planning from the shelf.** If the shelf can supply the usual plan, that's the plan. Any other keeps all of the rules above, and needs no more of any carton than are left. The search always finds one if the shelf has a separate carton that could send each game. An order is never refused for want of cartons if its games that no plentiful carton can send would be accepted as an order of their own, from the same shelf. Otherwise, if games have to share, it isn't proved to find a plan, so `out-of-cartons` doesn't mean that the order can't be sent. That refusal names the first carton that the usual plan is short of.

**Counts and takes.** A new count sets or adds to just its own carton, and its reply gives the total. A new take lowers each count by just the cartons in its plan, or changes nothing, and no count goes below 0. A count or take whose reference is remembered changes nothing, and gets its first reply, `reference-used` or `cancelled`.

**Cancelling.**
- Cancelling a take puts its cartons back.
- Cancelling a delivery takes its number off its carton's count, or is refused if fewer are left. If the server remembers a later stocktake of that carton, the count stays. No other count changes.
- Any other cancel is refused. A refused cancel changes nothing, and nor does a second cancel.
- No cancel makes a carton uncounted, renews a reference, or changes another request's plan or reply.

The rules for counts, takes and cancels are proved one request at a time, from what the server remembers at that moment. **That it goes on remembering rightly is only tested:** that it keeps the last 10,000 references in order, and that later counts and takes don't disturb their replies, their cartons or whether they were cancelled. So "never done twice" and "cancelled only once" rest partly on tests. Saving, and requests that overlap, are only tested.

**Writing a plan.** The reply's text is exactly that plan, in the form given above: the numbering, the poses, the places, the weights, the prices and the totals. `on` says `floor` just for a game on the bottom padding, and otherwise lists all of its supports.

**The quotas.** The list of orders being planned never has more than 8 from one address, more than 256 in all, or a repeat. It takes any other order that there's room for.

**Where the proofs stop.** They don't bound time or memory, and an order gets `server-error` if it's stopped at 30 seconds of processor time for its usual plan, or 60 for another. Planning is proved not to panic, unless the stack runs out or its count of steps outgrows 64 bits. That writing a plan or changing the shelf can't panic is only tested.

**What the proofs assume.** They trust some code in Stet's libraries that isn't itself proved, such as the code that stores the shelf and reads it back. Most of the claims rest on such code, including those about planning. `stet prove` reports this as "some unproved library code works as its authors say", and doesn't say which code planning relies on.

## What's only tested
- **How cheap a plan is, and that no fit of up to 4 games is missed.** Where a shop is simple enough, a model that shares no code with the search works out the optimum:

  | Orders | Held to |
  |-|-|
  | 200 of up to 4 games, in tiny shops where the model tries every millimeter | The optimum |
  | Drawn ones of up to 4 games, with a carton that just holds them lined up, or jammed at any millimeter | One parcel |
  | Drawn groups of 3 or 4 tiny games, in one carton | A fit whenever the model finds one |
  | Drawn ones of up to 10 games that can only go in stacks, fragile only up to 4 | The optimum, for any budget |
  | Drawn ones that can only go in stacks: up to 100 copies of one game, 24 each of two, or 8 each of three | The optimum |
  | 45 of 11 to 99 games, of three kinds that can only go in stacks | 2% over the optimum for each, and 0.1% in all |
  | About 2,500 of 5 to 10 games from the sample shop, which were first piled into one carton | One parcel |
  | Every one of up to 40 copies of one game from the sample shop | No more than any two orders for the same copies |
  | 150 of 4 to 10 copies each of two or three games from the sample shop | No more than their halves, or than one game apart from the rest |
  | 200 of up to 4 games in tiny shops, and drawn ones of up to 10 that can only go in stacks, from shelves with low counts | The optimum within the counts |
  | 30 of 11 to 40 games, of three kinds that can only go in stacks, short of their usual cartons | The optimum within the counts |
  | Drawn ones in tiny shops, where one carton has run out | No more than with that carton left out of the shop file |
  | 25 of 4 to 100 games from the sample shop, whose optimum isn't known | 1% over their recorded price in all |

- That a search of the usual length finds no better carton for any parcel's games. As an order of their own they'd get longer ones, which may.
- How long an order takes, and that a busy server gives the same plan as an idle one.
- **That the shelf is saved and shared rightly:** that requests which overlap act one at a time, that what's acknowledged survives a crash, a power failure or a bad disk, and that damaged data is refused, wherever its end was cut off. These run the real server on a simulated disk and network.
- That over a whole day, each count is its last stocktake with the deliveries, takes and cancels since. Drawn days are checked against a day book that's added up afresh after each request.
- That an order is accepted when every carton is counted, and there are enough for its long games and its others as two orders, with one of each to spare.
- That counts which are ample for an order make no difference to its plan, and that a take is planned again when the counts that matter to it change.
- **The wiring in main and storeroom:** that a datagram's order is the one that's planned, that its reply goes to its sender, and that its place in the quota is given back. Drawn requests go through the real server, and a bench checks each rule on the text that comes back.
- Reading the shop file's JSON, the text of the shelf's list, which characters a reference may have, that `bad-request` comes before `reference-used`, which reason a well-formed order is refused for, that the longest plans fit in a datagram, and that the same games in any order get the same plan.

## The code
| In src/ | |
|-|-|
| main, protocol, intake | The socket, the text of requests and replies, and the quotas |
| storeroom, ledger, shelf | The requests about the shelf, what's saved, and the counts |
| watermark | Notices if what's saved has lost its end |
| offer | Plans an order on a helper thread, and says whether its plan still stands |
| shop, geometry, parcel | The shop file, boxes, and packed cartons with their prices |
| planner | Runs the search, and then the inspection |
| needy | Plans first the games that need the scarce cartons, when an order can't be planned whole |
| full_split, rough_split, packer | Divide an order, and choose a carton for each part |
| rationing, one_each | Weigh the splits when a carton is short, and find a separate carton for each game |
| refine | Spends the rest of the budget on a cheaper plan |
| arrange, layout, slide | Fit games into one carton |
| inspection | The check on each plan |
| rules, wording, proofs/ | The rules and the protocol as terms for claims, and the longer lemmas |

test/run.stet runs the largest orders through the built server, and the other scripts in test/ check what orders cost. test/support has the bench that checks replies, and the model of the optimum. saved/ records the types in the data folder, so run `stet accept` after changing one. [NOTES.md](NOTES.md) has the rules.

The scripts in slow/ check waits and mixed orders, and the gate doesn't run them. After a change to the search, build the server as above, and run each one from tmp/:

    PROGRAM=$PWD/whichbox PORT=7071 stet run ../slow/waits.stet
