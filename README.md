# Which Box for This Order
This is a UDP server for a board game shop's packing bench. Send it an order's item codes and its delivery method, and it replies with the cheapest cartons that it can pack, and where each game goes. It splits the order when that's cheaper or necessary. It can also count the cartons on the shelf, for all the benches together.

## Try it
Build the server, and start it with the sample shop:

    stet build -o tmp/whichbox
    tmp/whichbox --listen 127.0.0.1:7070 --shop shop.json --data data

In another bash, ask for a quote:

    exec 3<>/dev/udp/127.0.0.1/7070
    ask() { echo "$1" >&3; dd bs=64k count=1 status=none <&3; }
    ask 'pack 1043 courier PLAYMAT SONGBIRD SPIES'

It replies with two parcels:

    ok 1043 parcels 2 cents 1575
    parcel 1 carton DOUBLE rate 5kg grams 3130 cents 795
    place 1 SONGBIRD flat at 12,12,12 size 296x296x78 on floor
    place 2 SPIES flat at 12,12,90 size 230x160x55 on 1
    parcel 2 carton LONG rate 5kg grams 950 cents 780
    place 1 PLAYMAT flat at 15,15,15 size 630x75x75 on floor

Now count one SQUARE carton, and take two orders that would each like it:

    ask 'count c1 SQUARE 1'
    ask 'take 1044 post HARBOR'
    ask 'take 1045 post HARBOR'

The first order gets that carton, so the second goes in a dearer one:

    ok c1 carton SQUARE left 1
    ok 1044 parcels 1 cents 475
    parcel 1 carton SQUARE rate small grams 1590 cents 475
    place 1 HARBOR flat at 15,15,15 size 296x296x72 on floor
    ok 1045 parcels 1 cents 800
    parcel 1 carton DOUBLE rate medium grams 1680 cents 800
    place 1 HARBOR flat at 12,12,12 size 296x296x72 on floor

## Running it in a shop
**Listen only on the shop's own network.** Nobody signs in, and a forged sender could use the large replies to flood someone else.

SIGTERM stops the server. It exits with 2 for a bad option or shop file, or for data that's damaged or in use by another server. It exits with 1 if it can't listen, or can't close its data.

### The shop file
The server reads its shop file once, at the start, and [shop.json](shop.json) is a sample. Every field is required. Sizes are whole millimeters up to 10,000, and weights are grams up to 1,000,000.
- A game's `size` is as it lies lid up, and `max_load_grams` is the most that may be stacked on it. It may stand on any edge, unless `must_lie_flat` is true.
- A carton's `padding` is the thickness on each of its six sides. Its `grams` and `cents` include the padding, and `max_grams` limits the packed carton.
- A method has `rates`, such as weight bands or locker sizes. A parcel goes by the cheapest one whose `max_size` and `max_grams` it meets. The carton may be turned to fit, but stays upright.

### The data folder
The shelf is kept in the `--data` folder, and without one only `pack` is answered. A missing or empty folder starts an empty shelf, unless `DATA_THERE=1` is set. The server makes no backups, so copy the whole folder while it isn't running. At its largest, the shelf has taken about 180 MB of memory and 140 MB of disk.

Each change is on disk before it's acknowledged, and a crash alone never keeps the server from starting. The file `watermark` counts the changes, so that data which has lost its end is refused. A `watermark` that's cut short is refused as damage too. A garbled one is only logged, since a power failure could cause that.

If the data is refused, restore a copy. To go on with what's left instead, remove `watermark` and any `state.end`, and don't repeat the lost requests. Either way, do a stocktake of every carton before the benches start. Also do one after a crash if `watermark` was removed, garbled or put back to an older copy, or if that release didn't keep one, since a lost end then goes unnoticed.

## The protocol
A request is one datagram of ASCII words, and so is its reply.

    pack REFERENCE METHOD CODE CODE*QUANTITY ...
    take REFERENCE METHOD CODE CODE*QUANTITY ...
    cancel REFERENCE
    count REFERENCE CARTON N
    count REFERENCE CARTON +N
    shelf REFERENCE

REFERENCE is the bench's name for the request, and the reply repeats it. References and codes have 1 to 40 characters, with no space or `*`, and their case matters. A datagram that doesn't begin with one of those five words and a reference gets no reply.

- `pack` gives a plan from the shelf as it stands, and takes nothing. The same games, method and counts always get the same plan.
- `take` replies as `pack` would, and takes the plan's cartons off the shelf, all or none.
- `count` records a stocktake, or with `+N` a delivery, where N is 0 to 100000. It replies `ok REFERENCE carton CARTON left TOTAL`. A carton that's never been counted is unlimited, and a delivery starts it from 0. One that leaves the shop file keeps its count.
- `shelf` replies `ok REFERENCE cartons N`, and then `carton CODE left N` or `carton CODE uncounted` for each carton, in the shop file's order.
- `cancel` undoes a take or a delivery, only once, and replies `ok REFERENCE cancelled` each time. A take's cartons are added to the count as it now stands, unless they're still uncounted. A delivery's are taken off it, unless a stocktake has replaced that delivery. A stocktake can't be cancelled.

### Reading a plan
Each carton has a `parcel` line, with its packed weight and the price of carton and postage together. Its `place` lines follow, in placing order:
- `at X,Y,Z` is the game's left, front, bottom corner, in millimeters from that corner of the carton's inside. The carton's length runs from left to right.
- `size` measures the placed game from left to right, from front to back, and upward.
- `on` lists the steps that it rests on, or is `floor` for the bottom padding.

**Fill the gap under an overhang before you put anything on it.** Up to a quarter of a game's base may stick out, and the server doesn't check that a pile is balanced. Nor does it check what that filling stands on, which may be a game that can carry nothing.

### Refusals
A refusal is `refused REFERENCE` and a reason:

| Reason | Meaning |
|-|-|
| `bad-request` | A word is missing, extra or malformed. |
| `unknown-method CODE`, `unknown-game CODE`, `unknown-carton CODE` | The shop file doesn't list it. |
| `too-many-games 100` | An order may have 100 games, counting copies. |
| `no-carton CODE` | This game can't go by this method in any carton, whatever the counts. |
| `out-of-cartons CODE` | No plan was found within the counts. This is the first carton in the shop file that the *usual plan*, which ignores the counts, is short of. For a `cancel`, fewer are left than the delivery brought. |
| `reference-used` | A different `count` or `take` has this reference. |
| `cancelled` | This take or delivery has been cancelled. |
| `unknown-order` | No take or delivery has this reference. |
| `no-shelf` | The server was started without `--data`. |
| `busy` | 8 orders from this address, or 256 in all, are being planned, counting both `pack` and `take`. |
| `server-error` | Something went wrong, such as a full disk, and the server has logged it. If a take's plan was too long to send, its cartons are still taken, so cancel it. |

### Asking again
The server remembers the last 10,000 counts and takes that succeeded. The same request again, from any bench and with its games in any order, gets the same reply and changes nothing, even if the shop file has changed. An older reference is new again, and can't be cancelled. Refusals aren't remembered, and `pack` and `shelf` may use any reference.

If no reply comes, the disk may have failed partway through a change, so ask again until the answer is something other than `server-error`. A take that's told `busy` may still succeed from an earlier try, so ask again until the answer is something else.

Requests that overlap act as if they came one at a time. A `cancel` that overtakes its take or delivery gets `unknown-order`, so wait for that reply first.

### Keeping the counts right
- In a stocktake, count just what's on the shelf, and leave out the cartons that were taken for an order.
- To correct a delivery, record the right one under a new reference, and then cancel the wrong one. The cancel is refused while it would put the count below 0.
- **If a delivery is cancelled after a later stocktake, don't record a corrected one,** or its cartons are counted twice.
- If cartons were taken that never arrived, cancel those takes before any stocktake, and then cancel the delivery. A take that's cancelled afterward adds cartons that don't exist, and the stocktake has to be done again.

## Limits of the search
Finding the very cheapest packing is too hard in general, so the search has a budget. An order of up to 4 games is tried in every way, at every millimeter. A larger one can miss:
- Five or more games that only just fit a carton, or only fit when they aren't lined up, may be split or sent in a dearer one.
- A large mixture may be cheaper as two orders, and an order of more than 12 games of many kinds is often a little dearer than it could be.
- **When cartons are short, an order of 5 or more games may be refused though a tight packing exists.** Dividing it by hand may get it sent.

An order gets its usual plan whenever the shelf can supply that. It's never refused for want of cartons if the shelf has a separate carton that could send each game, or if its games that no plentiful carton can send would be accepted on their own. A carton is *plentiful* if it's uncounted, or if the shelf has one for every game in the order.

With the sample shop, a bench may wait a tenth of a second for up to 4 games, a second for 10, and two seconds for 100. The last two double if a carton is short. An order whose games can't be planned together may take eight seconds, and a refusal occasionally takes longer. In a shop with 60 cartons, awkward orders of 100 games have taken up to 14 seconds. The server gives up with `server-error` after 30 seconds of processor time for a usual plan, or 60 for another.

Orders wait their turn for a core, so large ones can hold up a small one. A take is planned again if its counts change meanwhile, and on its third try other changes wait for it.

## What's proved
These hold for every shop and every order that the server accepts.

**Reading a request.** An order is accepted just when it's well formed, names only what the shop lists and has up to 100 games, and a count just when it's well formed. Each is read as exactly what it says, and gets `bad-request` from the reader just when it's malformed. No datagram can make the reader panic.

**Planning.** A usual plan is found whenever each game could be sent on its own. Otherwise the refusal names a game that can't be, and no plan could have kept these rules, which every plan does:
- Each game is packed exactly as many times as it was ordered.
- Each game has its true size, is inside the padding, overlaps no other, and lies flat if it must.
- No game's limit is exceeded by the games that rest on it, directly or through others.
- Each game's supports come before it, nothing placed earlier is above it, and it's on the floor or has three quarters of its base held up.
- Each carton is in the shop file, is neither empty nor too heavy, and goes by the cheapest rate of the order's method that takes it.

The reply's text is exactly that plan. Each plan is also inspected before it's sent, and the inspection catches any that breaks a rule.

**Planning from the shelf.** A plan needs no more of any carton than are left, and is the usual plan if the shelf can supply that. An order is never refused for want of cartons in the two cases that "Limits of the search" gives. Any such refusal names the first carton that the usual plan is short of.

**Counts, takes and cancels.** Each changes the counts just as the protocol says, and no count goes below 0. A count or take whose reference is remembered changes nothing, and gets its first reply, `reference-used` or `cancelled`. A refused cancel changes nothing, and nor does a second one. No cancel makes a carton uncounted, renews a reference, or changes another request's reply. These are proved one request at a time, from what the server remembers at that moment.

**The quotas.** The list of orders being planned never has more than 8 from one address, more than 256 in all, or a repeat. It takes any other order that there's room for.

The proofs don't bound time or memory. Planning is proved to end, and not to panic unless the stack runs out or its count of steps outgrows 64 bits. Most of the proofs, including those about planning, trust some code in Stet's libraries that isn't itself proved.

## What's only tested
- **How cheap a plan is, and that no fit of up to 4 games is missed.** In simple shops, plans are compared with the optimum from a model that shares no code with the search. Small orders have to match it, and those of up to 99 games have to come within 2%. With the sample shop, large orders are held to their recorded prices, and while no carton is short, up to 40 copies of one game never cost more than they would as two orders.
- **That the server goes on remembering rightly.** This covers keeping the last 10,000 references, and each count adding up over a whole day. So "never done twice" and "cancelled only once" rest partly on tests.
- **That the shelf is saved and shared rightly.** The real server runs on a simulated disk and network, with overlapping requests, crashes, power failures and damaged data.
- **That the parts are wired together rightly.** Drawn requests go through the real server, and a bench checks each rule on the text that comes back.

Tests alone also cover how long an order takes, that the same order gets the same plan, that a take is planned again when it should be, and that an order is accepted in other cases when cartons are short. The same goes for reading the shop file, the shelf's list, which characters a reference may have, which of several reasons a refusal gives, that the longest plans fit in a datagram, and that writing a plan or changing the shelf can't panic.

## The code
[NOTES.md](NOTES.md) has the rules, and the top of src/planner.stet lays out how an order is planned.

| In src/ | What they do |
|-|-|
| main, protocol, intake, offer | They read requests, keep the quotas, plan on helper threads and reply. |
| storeroom, ledger, shelf, watermark | They keep and save the counts. |
| shop, geometry, parcel | They describe the shop file, boxes and packed cartons. |
| planner, search, needy, inspection | They choose a plan, within a `budget`, and check it. |
| full_split, rationing, rough_split, one_each, refine, dead_ends, packer | They divide an order, and choose a carton for each part. |
| arrange, lined_up, slide, recipe, piece, layout | They fit games into one carton. |
| rules, wording, proofs/ | They state the rules and the protocol for the claims, and hold the longer lemmas. |

Check a change with `stet prove --thorough` and `stet test --thorough --scripts`, and run `stet accept` if you change a saved type. The scripts in slow/ check waits and mixed orders, and aren't part of those. After a change to the search, build the server as above, and run each one from tmp/:

    PROGRAM=$PWD/whichbox PORT=7071 stet run ../slow/waits.stet
