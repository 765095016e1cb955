# Introductions within trading limits

A broker's relay for gold dealers. Each firm sets a private limit on every other, and dials in to buy or sell. The relay finds a counterpart whose limits allow it, or a willing firm to stand between them. It reserves the room and carries the haggling without names. When they agree, each learns only the firm that it deals with directly.

## Running it

    stet build
    export TOKENS=ann:ann-secret-0123456789,bob:bob-secret-0123456789,cy:cy-secret-0123456789
    tmp/main --listen 127.0.0.1:7000 --data data

TOKENS lists the firms. A name is 1 to 32 of `a-z`, `0-9` and `-`, and a real token should be 16 random bytes or more. Limits and deals are saved in the data folder. On a network, add `--cert FILE --key FILE` to speak TLS.

Dealers send lines of text over TCP. Here Ann and Bob have no limits on each other, so Cy stands between them. The plain `OK` replies are left out.

    cy  > LOGIN cy-secret-0123456789     < OK cy
    cy  > LIMIT ann 5000
    cy  > LIMIT bob 5000
    cy  > BETWEEN ON
    ann > LOGIN ann-secret-0123456789    < OK ann
    ann > LIMIT cy 1000
    ann > BUY 400                        < OK 1
    bob > LOGIN bob-secret-0123456789    < OK bob
    bob > LIMIT cy 1000
    bob > SELL 1000                      < OK 1
    ann                                  < * TALK 2 BUY 400 FOR 1
    bob                                  < * TALK 2 SELL 400 FOR 1
    bob > OFFER 2 85.50
    ann                                  < * OFFER 2 85.5
    ann > OFFER 2 85.25
    bob                                  < * OFFER 2 85.25
    bob > ACCEPT 2 85.25                 < * DEAL 1 SELL 400 85.25 cy 2027-01-08T19:47:49.927Z FROM 2
    ann                                  < * DEAL 1 BUY 400 85.25 cy 2027-01-08T19:47:49.927Z FROM 2
    cy                                   < * DEAL 1 SELL 400 85.25 ann 2027-01-08T19:47:49.927Z
    cy                                   < * DEAL 2 BUY 400 85.25 bob 2027-01-08T19:47:49.927Z

## The protocol

Each request gets `OK …` or `ERR word`, and src/refusal.stet explains the words. A listing is `OK n` and then n lines. Amounts are whole grams, up to 10^12. A price is for one gram, is above 0 and at most 10^9, and has up to four decimal places.

| Request | What it does |
|-|-|
| `LOGIN token` | Signs in. Any other first line gets `ERR login`, or `ERR later` after too many wrong tokens, and ends the call. |
| `LIMIT firm grams` | Sets your limit on a firm, which starts at 0. **Lowering any limit ends all of your talks.** |
| `LIMITS` | Lists `firm limit dealt` for every other firm. |
| `BETWEEN ON`, `BETWEEN OFF` | Says whether you'll stand between others during this call. |
| `BUY grams`, `SELL grams` | Adds an interest, and replies with its number. You may have 20 at once. |
| `WITHDRAW interest` | Removes an interest, and ends its talk. |
| `OFFER talk price` | Makes an offer, which stands until your next one or the end of the talk. |
| `ACCEPT talk price` | Agrees to the other side's offer, if that's still its price. |
| `LEAVE talk` | Ends a talk. Your interest waits for another counterpart. |
| `DEALS [after]` | Lists up to 1,000 of your deals after that number, as `deal side grams price firm time`. |

Notices begin with `*`, and can arrive before any reply.

| Notice | What it means |
|-|-|
| `* TALK talk side grams FOR interest` | You've been introduced, and have five minutes to agree. |
| `* OFFER talk price` | The other side has made an offer. |
| `* ENDED talk` | The talk is over, with no deal. |
| `* DEAL deal side grams price firm time [FROM talk]` | You have a deal. There's no `FROM` if you were the go-between. |
| `* BYE reason` | The call is over: `replaced`, `behind`, `too_long`, `full`, `closing` or `down`. |

Hanging up withdraws your interests and ends your talks. Notices aren't kept for a later call, so after a dropped line or `BYE`, check `DEALS` and `LIMITS`. NOTES.md has the finer rules, and the open questions.

## What's proved

- **Limits.** No change can take a firm's open talks and agreed deals with another past its limit, and the room that's reserved is exactly that of the open talks. This rests partly on a check at run time: the ledger tests the room whenever a talk opens or a limit is set, and saves nothing if it's short. That a restart frees the talks' room is only tested.
- **Direct first.** The search uses a go-between only when no two waiting interests could meet directly for the full amount, and only one from its list of willing firms. It leaves no two waiting who could meet. Interests that have already walked away from each other don't count. Giving the search the right interests, room and list, and turning its choices into talks, are only tested.
- **Deals.** An acceptance succeeds exactly when it names the price on record as the other side's offer. The deals that it saves are at that price, for the talk's amount, and between firms that are next to each other in the talk. The buyer gains what the seller gives up, and a go-between sells what it buys. Recording each offer for the right side is only tested.

The proofs take the store's word for how its tables work.

## What's only tested

- **Secrecy.** Random sessions compare every line that each firm hears with a slow model, which tells a name only in a deal. They also cover the order of matching, and which talks end when.
- **Failures.** Confirmed deals survive simulated crashes, power losses and bad disks, and confirmed limits survive a power loss. Other tests cover signing in, races, time limits and slow readers.
- **Size.** A command that could lead to an introduction searches the whole market. With every firm a go-between, 20 interests each and nothing matching, that took 20 ms for 100 firms and 95 ms for 200 (test/full_market.py).
