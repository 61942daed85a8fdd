# Which Box for This Order
A UDP server for a board game shop's packing bench. Send it an order's item codes and its delivery method, and it replies with the cheapest cartons that it can pack, and where each game goes. It splits the order when that's cheaper or necessary.

## Running it
    stet build -o tmp/whichbox
    tmp/whichbox --listen 127.0.0.1:7070 --shop shop.json

Then, in another bash:

    exec 3<>/dev/udp/127.0.0.1/7070
    echo 'pack 1043 courier PLAYMAT SONGBIRD SPIES' >&3
    dd bs=64k count=1 status=none <&3

The reply is:

    ok 1043 parcels 2 cents 1575
    parcel 1 carton DOUBLE rate 5kg grams 3130 cents 795
    place 1 SONGBIRD flat at 12,12,12 size 296x296x78 on floor
    place 2 SPIES flat at 12,12,90 size 230x160x55 on 1
    parcel 2 carton LONG rate 5kg grams 950 cents 780
    place 1 PLAYMAT flat at 15,15,15 size 630x75x75 on floor

Listen only on the shop's own network. Nobody signs in, and a reply is larger than its request, so on an open network a forged sender could use it to flood someone else. SIGTERM stops the server. It exits with 2 for a bad option or shop file, and with 1 if it can't listen.

## The protocol
A request is one datagram of ASCII words, and so is its reply.

    pack REFERENCE METHOD CODE CODE*QUANTITY ...

REFERENCE is the bench's name for the order, and the reply repeats it. References and codes have 1 to 40 characters, with no space or `*`, and their case matters. A datagram that doesn't begin with `pack REFERENCE` gets no reply. The server saves nothing, so if no reply comes, ask again: the same games by the same method always get the same plan.

A plan has a `parcel` line for each carton, with its packed weight and its price, which is the carton and the postage together. Its `place` lines follow, in placing order:
- `at X,Y,Z` is the game's left, front, bottom corner, in millimeters from that corner of the carton's inside. The carton's length runs from left to right.
- `size` is the game as it's placed: left to right, front to back, and upward.
- `on` lists the steps that it rests on, or is `floor` for the bottom padding.

Otherwise the reply is `refused REFERENCE` and a reason:

| Reason | Meaning |
|-|-|
| `bad-request` | There's no method or no item, or a word is malformed |
| `unknown-method CODE`, `unknown-game CODE` | The shop file doesn't list it |
| `too-many-games 100` | An order may have 100 games, counting copies |
| `no-carton CODE` | This game can't go by this method in any carton, even alone |
| `busy` | 8 orders from this address, or 256 in all, are being planned. Ask again shortly |
| `server-error` | Something went wrong, and the server has logged it |

## The shop file
[shop.json](shop.json) is a sample. It's read once, at the start. Sizes are whole millimeters up to 10,000, weights are grams up to 1,000,000, and every field is required.
- **games:** `size` is the game lying lid up. `max_load_grams` is the most that may be stacked on it. Unless `must_lie_flat` is true, it may stand on any edge.
- **cartons:** `padding` is the thickness on each of the six sides. `grams` and `cents` include the padding, and `max_grams` limits the packed carton.
- **methods:** each has `rates`, such as weight bands or locker sizes. A parcel goes by the cheapest one whose `max_size` and `max_grams` it meets. The carton may be turned to fit, but stays upright.

## How cheap, and how fast
Finding the very cheapest packing is too hard in general, so the search has a fixed budget, and can miss one.
- For up to 4 games in a carton, it tries every order and orientation, with each game lined up on the padding or on another game. For more, it varies a quick packing.
- For up to 10 games in an order, it weighs every way to split them. For more, it drafts a few splits and repacks their parcels in pairs.

With the sample shop, an order of six games takes under 10 ms, and one of 100 games about half a second. The slowest that we've measured, 100 different games and 60 cartons, took under 2 seconds.

## What's proved
**Checked on every call.** The search isn't proved. Each plan is inspected before it's sent, and one that fails gets `server-error`. It's proved that in any plan that passes:
- Each game is packed exactly as many times as it was ordered.
- Each game has its true size, is inside the padding, overlaps no other, and lies flat if it must.
- No game's limit is exceeded by the whole weight of all that rests on it, directly or through others.
- Each game's supports come before it, nothing placed earlier is above it, and it's on the floor or has three quarters of its base held up.
- Each carton is stocked, each rate belongs to the order's method, and the parcel meets their limits on weight and size.

**Proved outright:**
- An order gets `no-carton` only if no plan at all could meet those rules.
- The function that picks a rate for a carton and a weight picks the cheapest that takes them.

**Only tested:** that the search always finds a plan that passes, how cheap that plan is, that a repeated order gets the same one, reading the shop file and the request, writing the reply and its totals, and the quotas. Splits of up to 6 games are compared with a model that tries them all, and plans for made-up shops are followed a millimeter at a time by another.

## The code
| In src/ | |
|-|-|
| main, protocol, intake | The socket, the text of requests and replies, and the quotas |
| shop, geometry, parcel | The shop file, boxes, and packed cartons with their prices |
| planner | Runs the search, and then the inspection |
| full_split, rough_split, packer | Divide an order, and choose a carton for each part |
| arrange, layout | Fit games into one carton |
| inspection, rules | The check on each plan, and the rules that it's proved to enforce |

test/run.stet runs the largest orders through the built server. [NOTES.md](NOTES.md) has the open questions.
