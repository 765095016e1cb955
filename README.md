# Introductions within trading limits

This is a broker's relay for gold dealers, who want to find a counterpart without showing their names. Each firm sets a private limit on every other, and dials in to buy or sell. The relay finds a counterpart whose limits allow it, or a willing firm to stand between them, which is called a go-between. It reserves room under those limits, and carries their haggling, which is called a talk, without names. When they agree, each learns only the firm that it deals with directly.

The room comes back as both firms say that the deal is settled. A firm can also put another on hold, to stop dealing with it at once.

## A first deal

Build the relay and start it for three firms, from the top of this project:

    stet build
    export TOKENS=ann:ann-secret-0123456789,bob:bob-secret-0123456789,cy:cy-secret-0123456789
    tmp/main --listen 127.0.0.1:7000 --data data

It prints `listening on 127.0.0.1:7000`, and two warnings that you can ignore for now (see "Data" below). Ctrl-C stops it.

A dealer connects over TCP and sends lines of text, so a client such as `nc 127.0.0.1 7000` will do, with one terminal for each firm. To play both Ann and Bob with nothing but bash, paste this into a second terminal:

    exec 3<>/dev/tcp/127.0.0.1/7000 4<>/dev/tcp/127.0.0.1/7000
    hear() { while read -r -t 0.5 line; do echo "$1 < $line"; done; }
    ann() { echo "ann > $1"; echo "$1" >&3; hear ann <&3; hear bob <&4; }
    bob() { echo "bob > $1"; echo "$1" >&4; hear bob <&4; hear ann <&3; }
    ann 'LOGIN ann-secret-0123456789'; bob 'LOGIN bob-secret-0123456789'
    ann 'LIMIT bob 1000'; bob 'LIMIT ann 1000'
    ann 'BUY 400'; bob 'SELL 400'
    bob 'OFFER 2 85.50'
    ann 'ACCEPT 2 85.5'

You'll see this, with your own time in the deal. Neither hears the other's name until the last two lines.

    ann > LOGIN ann-secret-0123456789
    ann < OK ann
    bob > LOGIN bob-secret-0123456789
    bob < OK bob
    ann > LIMIT bob 1000
    ann < OK
    bob > LIMIT ann 1000
    bob < OK
    ann > BUY 400
    ann < OK 1
    bob > SELL 400
    bob < OK 1
    bob < * TALK 2 SELL 400 FOR 1
    ann < * TALK 2 BUY 400 FOR 1
    bob > OFFER 2 85.50
    bob < OK
    ann < * OFFER 2 85.5
    ann > ACCEPT 2 85.5
    ann < OK
    ann < * DEAL 1 BUY 400 85.5 bob 2027-01-09T14:57:23.555Z FROM 2
    bob < * DEAL 1 SELL 400 85.5 ann 2027-01-09T14:57:23.555Z FROM 2

### Through a go-between

This one starts again, on a relay with a new data folder. Ann and Bob have no limits on each other, so Cy stands between them. The plain `OK` replies are left out.

    cy  > LOGIN cy-secret-0123456789     < OK cy
    cy  > LIMIT ann 5000
    cy  > LIMIT bob 5000
    cy  > BETWEEN ON
    ann > LOGIN ann-secret-0123456789    < OK ann
    ann > LIMIT cy 1000
    ann > BUY 400                        < OK 1
    bob > LOGIN bob-secret-0123456789    < OK bob
    bob > LIMIT cy 1000
    bob > SELL 1000                      < OK 1
    ann                                  < * TALK 2 BUY 400 FOR 1
    bob                                  < * TALK 2 SELL 400 FOR 1
    bob > OFFER 2 85.50
    ann                                  < * OFFER 2 85.5
    ann > OFFER 2 85.25
    bob                                  < * OFFER 2 85.25
    bob > ACCEPT 2 85.25                 < * DEAL 1 SELL 400 85.25 cy 2027-01-08T19:47:49.927Z FROM 2
    ann                                  < * DEAL 1 BUY 400 85.25 cy 2027-01-08T19:47:49.927Z FROM 2
    cy                                   < * DEAL 1 SELL 400 85.25 ann 2027-01-08T19:47:49.927Z
    cy                                   < * DEAL 2 BUY 400 85.25 bob 2027-01-08T19:47:49.927Z

Later, Ann and Cy settle their deal in two parts. Each gives its own figure for the grams that have been delivered and paid for so far, and the smaller figure stops counting against both of their limits. Cy's deal with Bob is settled separately.

    ann > SETTLE 1                       < OK 0
    cy                                   < * SETTLE 1 0 400
    cy  > SETTLE 1 150                   < OK 150
    ann                                  < * SETTLE 1 400 150
    ann > UNSETTLED                      < OK 1
    ann                                  < 1 BUY 400 85.25 cy 2027-01-08T19:47:49.927Z 400 150
    cy  > SETTLE 1                       < OK 400
    ann                                  < * SETTLE 1 400 400
    ann > LIMITS                         < OK 2
    ann                                  < bob 0 0
    ann                                  < cy 1000 0

## Running it

### Tokens

TOKENS lists the firms, each as `name:token`. A name is 1 to 32 of `a-z`, `0-9` and `-`. A real token should be 16 random bytes or more, and has to fit on a line of 512 bytes.

**Only callers from public addresses are limited in how often they may guess.** Each such address (or IPv6 /48) gets 30 wrong tokens, and then one more every two seconds. While it has none left, it gets `ERR later`, except that a token of 16 bytes or more is still checked, so a dealer isn't locked out by a neighbor's guesses. A caller on the same machine or a private network is never limited, and nor is anyone who comes through a TCP proxy there. Stet's library does this, and no test here tries it.

### Data

Limits, holds, deals and their figures are saved in the folder that `--data` names, which is `data` by default. Only one relay can use a folder at a time, and a second exits with code 3.

A first start prints two warnings:
- **`DATA_THERE`.** The folder had no data, so the relay has started empty. That's right the first time, but later it could mean a mistyped path or a missing disk. So from then on, set `DATA_THERE=1`, and the relay will refuse to start without its data.
- **`BACKUP_SENT`.** The relay knows of no backup on another machine, and says so at every start. `stet deploy backup` writes a program that makes one, and you set `BACKUP_SENT` to the folder where that leaves its receipt. If the data needs no backup, set `BACKUP_SENT=none`.

### Data from an older relay

Data from before there was settlement opens as it is. Its deals start with both figures at 0 and settle like any other, even if several have the same terms. They take about three times the memory that they did, or 13 MB for 100,000. Data from before there were holds opens with none. A relay from before figures or holds won't start on data that has any.

### TLS

On a network, add `--cert FILE --key FILE`, and the relay speaks TLS and nothing else. Without them, tokens and limits cross the network in the clear.

### Pace

`--pace N`, from 1 to 1,000,000, lets each firm send N requests a second, with an allowance of ten times N. It's 20 by default. At a higher pace, a flood may cut off a dealer who reads 1,000 lines a second.

## The protocol

Each request gets `OK …` or `ERR word`, and src/refusal.stet explains the words. A listing is `OK n` and then n lines. Amounts are whole grams, up to 10^12. A price is for one gram, is above 0 and at most 10^9, and has up to four decimal places.

| Request | What it does |
|-|-|
| `LOGIN token` | Signs in. The token is the rest of the line. A wrong token or any other first line gets `ERR login`, and ends the call. A caller from a public address may get `ERR later` instead (see "Tokens"). |
| `LIMIT firm grams` | Sets your limit on a firm, which starts at 0 and can't go below what's unsettled with it. **Lowering any limit ends all of the talks in which you're buying or selling.** Those that you stand between go on, unless the ones with that firm and your unsettled deals with it no longer fit the limit. Then all of the ones with that firm end. |
| `LIMITS` | Lists `firm limit unsettled` for every other firm, in order of name. |
| `HOLD firm ON`, `HOLD firm OFF` | Puts a firm on hold, or lifts your hold, whatever is unsettled. While either of you has a hold on the other, you have no talk that would give you a deal with each other, though you can still meet through a third firm. Your limits stay as they are, and you can both still settle. **A new hold on any firm ends all of your talks,** since ending only some would tell you who they were with. Of the talks that you stand between, it ends those with that firm. |
| `HOLDS` | Lists the firms that you have on hold, in the order of `LIMITS`. |
| `BETWEEN ON`, `BETWEEN OFF` | Says whether you'll stand between others during this call. |
| `BUY grams`, `SELL grams` | Adds an interest, and replies with its number. You may have 20 at once. |
| `BUY grams MIN least`, `SELL grams MIN least` | The same, but you won't be put in a talk for less than `least`, which is from 1 up to `grams`. A talk is for the whole of the smaller interest. If a deal leaves less than `least`, what's left becomes your least size. |
| `WITHDRAW interest` | Removes an interest, and ends its talk. |
| `OFFER talk price` | Makes an offer, which stands until your next one or the end of the talk. |
| `ACCEPT talk price` | Agrees to the other side's offer, if that's still its price. |
| `LEAVE talk` | Ends a talk. Your interest waits for another counterpart. |
| `DEALS [after]` | Lists up to 1,000 of your deals after that number, as `deal side grams price firm time`. Settled deals stay here. |
| `SETTLE deal [grams]` | Sets your figure for a deal: the total delivered and paid for so far, which is its whole amount if you leave that out. Replies with the grams now settled, which is the smaller of the two firms' figures. You may lower yours, but not below that. |
| `UNSETTLED [after]` | Lists up to 1,000 of your deals after that number that aren't wholly settled, as `deal side grams price firm time mine theirs`. |

Your firm has an allowance of 200 requests, which starts full and refills at 20 a second. Every request after `LOGIN` spends one, even if it's refused, and dialing again doesn't refill it. With none left, your requests wait in order, and your notices still arrive. Waiting never ends your call, or holds up another firm or a shutdown.

A hold waits its turn like any request. **To end your talks at once, dial in again,** which doesn't wait for the allowance. A hold that can't be saved isn't confirmed, and you get `* BYE down`.

When your hold or your lowered limit ends a talk of yours, those two interests don't meet again, even once you lift the hold or raise the limit. **To meet the same counterpart, you have to enter your interest again.**

If you shut your sending side and read on, all of your requests are still answered. **Over TLS, send `close_notify` first.** Without it, the relay can't tell that from a cut line, so it counts as a dropped line, and requests that are waiting aren't carried out.

Notices begin with `*`, and can arrive before any reply. You hear everything in the order that it happened: first the notices of all that came before your request was carried out, then its reply, whether that's `OK`, `ERR` or a listing, and then the notices that it caused.

| Notice | What it means |
|-|-|
| `* TALK talk side grams FOR interest` | You've been introduced, and have five minutes to agree. |
| `* OFFER talk price` | The other side has made an offer. |
| `* ENDED talk` | The talk is over, with no deal. |
| `* DEAL deal side grams price firm time [FROM talk]` | You have a deal. There's no `FROM` if you were the go-between. |
| `* SETTLE deal mine theirs` | The other firm has changed its figure for that deal of yours. |
| `* BYE reason` | The call is over: `replaced`, `behind`, `too_long`, `full`, `closing` or `down`. |

However your call ends, that withdraws your interests, offers and `BETWEEN ON`, and ends your talks, even while the relay's disk is failing. Notices aren't kept for a later call, so after a dropped line or `BYE`, check `DEALS`, `UNSETTLED`, `LIMITS` and `HOLDS`. NOTES.md has the finer rules.

**Hanging up can lose a race with an acceptance.** If the other dealer's `ACCEPT` was already being carried out or saved when the relay saw you hang up, you have the deal, since your offer stood when it was accepted. You'll get no notice of it, so check `DEALS` on your next call. Dialing in again can lose the same race.

## What another firm can work out about you

The relay tells nobody your name until you've agreed a deal. But every firm knows its own limits, and a new limit or hold takes effect at once, so **don't count on your interests being secret from a firm that you have a limit on.** The owner chose that, since a delay would only slow a firm that probes, and would hurt one that needs room now.

- **Who you are.** If a firm has room only with you, or a talk starts just as it raises its limit on you or lifts its hold, it knows that it would deal with you. It can't be sure that you aren't a go-between.
- **Who you are, when a deal is settled.** Waiting interests meet at once in the freed room. So **a talk that starts just as a deal is settled hints at who is on the other side:** it's very likely with that deal's other firm, or through it.
- **What you want.** By opening one limit at a time and leaving each talk, a firm can list who is buying or selling, and how much, without ever dealing.
- **Your limit on it, and your least size.** Neither is ever shown, but it can find them by trying different amounts and seeing which start a talk. Nor is it told of your hold, which looks to it like having no room.
- **That a talk has a go-between.** Direct talks come first, so a dealer whose large interest meets a small counterpart, and a larger one straight afterward, can guess that the second has a go-between. So can a dealer whose talk ends and starts again at once for the same odd amount.

## What's proved, and what's only tested

Stet's prover checks a claim for every input, while a test tries only some. `stet prove --thorough` runs the proofs, and `stet test --thorough --scripts` runs the tests.

### What every proof assumes

- The proofs hold for a relay that starts with no data, or with data that it saved itself.
- They go by the relay's record of who is connected, and **that a call leaves that record when it ends is only tested.**
- They start from a parsed command and the firm that signing in returned, and end at a reply's text or a queued notice.
- They take the store's word for how its tables work, that a change which fails is discarded, and that a restart brings back just the limits, holds and deals, with their figures.
- They say nothing about timing, a failing disk or full memory. Either of the last two can end a call with `BYE down` where a rule below says that its request succeeds.

### Rule by rule

The numbers are those of the rules in NOTES.md.

**1. Limits**
- *Proved:* No change can take a firm's open talks and unsettled deals with another past its limit, and the room that's reserved is exactly that of the open talks. A limit changes only by a `LIMIT` from the firm that owns it, and to the amount that it named.

**2. Direct first**
- *Proved:* When a talk opens through a go-between, no two waiting interests could meet directly for the full amount, by their least sizes and the room that the limits, holds, talks and deals really leave. After every change, no two are left waiting who could meet by any route. Interests that are on record as having walked away from each other don't count.
- *Only tested:* That record is kept correctly.

**3. Go-betweens**
- *Proved:* The go-between of every open talk is on record as connected and willing. A firm starts each call unwilling, and only its own `BETWEEN ON` changes that.

**4. Secrecy**
- *Proved of replies:* The reply to a command, or its refusal, depends only on the firm's own limits, holds, unsettled totals, interests and talk numbers, on the offers made to it, and for `SETTLE` on that deal's amount and two figures. `LIMITS` and `HOLDS` depend only on its own limits, holds and totals, and the deals fetched for `DEALS` and `UNSETTLED` are its own.
- *Proved of notices:* A deal's notice, which is the only kind that can hold a name, is queued only for the firm whose deal it is, once that's agreed. The name in it is that firm's direct counterpart. A `SETTLE` notice is queued only for the deal's other firm, with that firm's own number for the deal and the two figures.
- *Only tested:* Nothing is given away by which other notices a firm gets, their order or their delivery. Random sessions are played in two worlds, with different counterparts, go-betweens and bystanders, and a dealer has to hear the same lines in the same order, apart from the firm that its deals name. Those sessions have ample room, and never have direct and indirect counterparts compete for one interest, since a dealer can infer something from either (see above). Tight limits are compared on the real server, one talk at a time.

**5. Endings**
- *Proved:* Leaving, withdrawing, hanging up, dialing in again, `BETWEEN OFF`, lowering a limit, a new hold and running out of time each close exactly the talks that they should, which frees their room. The other talks stay as they were.
- *Only tested:* A dropped connection or the clock sets one of these off, a talk gets five minutes, and the dealers are told.

**6. Deals**
- *Proved:* An offer is recorded for the dealer who made it, in the talk that it named, and a talk starts with none. An acceptance succeeds exactly when it names the other dealer's standing offer. The deals that it saves are at that price, for the talk's amount, and between the two dealers, or between each of them and their go-between. The buyer gains what the seller gives up, and a go-between sells what it buys.
- *Only tested:* The other dealer is told the offer.

**7. Saved deals and limits**
- *Proved:* No change removes a deal or alters its terms. That's also checked at run time.
- *Only tested:* A confirmed deal or limit survives simulated crashes, power losses and bad disks, and a go-between then has both of its deals or neither.

**8. Least sizes**
- *Proved:* No open talk is for less than the least size that's on record for either of its interests. An interest is recorded with the least size that its dealer gave, and what's left after a deal keeps that, or takes its own amount if that's less.
- *Only tested:* Nothing else changes the record.

**9. Pace**
- *Proved:* Each request waits for a turn of its own, and a turn comes only by spending from that firm's allowance.
- *Only tested:* The allowance has the right size and refill, and waiting doesn't end a call, stop its notices, or hold up another firm or a shutdown. That this keeps a rival from being cut off is only tested too. Whatever requests one firm repeats, a simulated rival who reads 1,000 lines a second stays under 10,000 notices behind, and four floods run against the real relay for 25 seconds (test/floods.py).

**10. Settling**
- *Proved:* What a firm's deals hold of its limit is exactly the grams that the two figures don't both cover, so no room comes back early or twice. Both figures start at 0. Each changes only by a `SETTLE` from the firm that it belongs to, for the deal and the amount that it named, and the two firms' records always agree on them. A `SETTLE` is refused only for a deal that isn't the firm's, or a figure above the amount or below what's settled. It replies with what's settled, ends no talk and changes no limit. At the other firm, it always reaches the same deal, which has the same firms, amount, price and time.
- *Only tested:* If several deals match in all of those, it picks the right one. Deals that an earlier relay saved can be settled (test/old_data).

**11. Saved figures**
- *Proved:* No change makes a deal less settled. That's also checked at run time.
- *Only tested:* A confirmed figure survives simulated crashes, power losses and bad disks.

**12. Holds**
- *Proved:* While a firm has another on hold, no open talk would have the two deal directly, whether as dealers or with one as the go-between, and no change gives it a new deal with that firm. A `HOLD` changes no limit, deal or figure, and one that repeats how things stand changes nothing.

**13. Lasting holds**
- *Proved:* A hold is set or lifted only by a `HOLD` from the firm that owns it, for the firm that it named. No other request changes one, and nor does a call's start or end, or a timeout.
- *Only tested:* A confirmed hold survives simulated crashes, power losses and bad disks.

**14. Order**
- *Proved:* A command is carried out, and a listing is made, only from a market in which none of that firm's notices are still queued. A refused command changes nothing.
- *Only tested:* The notices taken from the queue are sent ahead of the reply, and the same order holds for a malformed request. Two dealers send any two of 14 requests at about the same time, on a slow disk, and each has to hear just what it would if one had come well after the other.

**15. Ended calls**
- *Proved:* When calls are taken off the record, exactly their firms leave it, with all of their talks, waiting interests and willingness, before any new talk starts. A firm that has since dialed in again stays on the record. The market changes only through one function.
- *Only tested:* That function first removes every call that has ended. Calls end by hanging up or being cut off, at random moments while the disk is full or its syncs fail, and what they left must give no talk or deal. Eight pairs try the same on the real relay (test/bad_disk.py, which needs strace). On a slow disk, a hang-up and an acceptance race in both orders, and the earlier one wins.

**16. A go-between's limit**
- *Proved:* A lower limit ends the talks that its owner stands in with that firm exactly when those talks and its unsettled deals with that firm add up to more than the new limit. Every other talk that it stands in stays as it was, with its offers.
- *Only tested:* Their dealers hear nothing.

### Beyond the numbered rules

It's proved that the market's checks at run time, such as those on room, can't fail, so none can stop a hang-up or a timeout partway. A change has no other way to panic, apart from a count that passes 2^63 and the store's checks on itself.

The rest is only tested:
- `LIMITS`, `HOLDS`, `DEALS` and `UNSETTLED` show the right lines, and leave none out.
- An interest keeps the side and amount that its dealer gave, less what it has dealt, and is gone once it's withdrawn.
- A `TALK` notice gives the right side, amount and interest.
- A call can do nothing more once its firm has dialed in again.
- Random sessions compare every line that each firm hears, in order, with a slow model. That covers who meets whom first, least sizes, holds, which interests may meet again, and who hears of a figure and when.
- Other tests cover parsing, signing in, races, time limits, slow readers and full memory.

### Size

These tests run at `--pace 1000000`, so nothing waits.
- With 200 firms, every one a go-between with 20 interests and nothing matching, whether for want of room or because of least sizes, a request took from 1 to 30 ms (test/busy_market.py).
- Entering all 4,000 interests took from 1 to 13 seconds (test/full_market.py, which then turns them all into deals).
- `SETTLE` and `UNSETTLED` don't get slower as settled deals pile up. They cost about the same after 100,000 as at first (test/many_deals.py with `PILE=100000`, which is 20,000 by default).
