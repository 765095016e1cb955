# Reviews

## 2027-01-09, at 19fde9e

### Bugs

**1. While the disk is full, a call can end and leave its firm in the market. Deals are then made in its name, even with the firm that it just tried to put on hold.**

Input, at the usual pace, with eight buyers a0 to a7 and eight sellers b0 to b7:
1. Each pair sets limits of 1000 on each other. The buyer sends `BUY 400`, the seller `SELL 400`, and the buyer `OFFER 2 85`.
2. The disk fills. I used `strace -f -p PID -e trace=pwrite64,fallocate -e inject=pwrite64,fallocate:error=ENOSPC`.
3. Each buyer puts its seller on hold, 50 ms apart, as in `HOLD b1 ON` from a1. Each gets `* BYE down`, and its connection closes.
4. A second later the disk has room again (stop strace). After another second or two, each seller sends `ACCEPT 2 85`.

The right answer is `* ENDED 2` and `ERR no_talk` for every seller, and no deal. README.md says that after `BYE` the call is over, and that hanging up withdraws your interests and ends your talks. The test "with the disk full, a new hold isn't confirmed, but no offer is left standing" expects the same, with one dealer.

In each of eight runs, three to five of the eight sellers got `OK`, including one run that waited a minute before accepting. When a1 dialed in again, its `DEALS` had `1 BUY 400 85 b1 …`. The log said `can't end a1's call: it can't be saved now: full`. It depends on timing: with two or four pairs 20 ms apart, I never saw it.

It doesn't need a hold. I also made writes fail with `prlimit --pid PID --fsize=100:unlimited`, while two other firms kept dialing in and sending `LIMIT ann 5`. Ann hung up in the middle of that second, and then writes worked again. Each of these happened five times out of five, though not with the injected ENOSPC:
- Bob accepted the offer that she had left, and she had a deal.
- Her waiting `BUY 400` started a new talk with Bob's later `SELL 400`.
- She had sent `BETWEEN ON`, which lasts only for the call. A later talk between Bob and Eve went through her, and gave her two deals. NOTES.md says that a go-between steps out by hanging up, and rule 3 needs it to be willing.

### For the owner to decide

I tried each of these, and it does what README.md or NOTES.md says, but it could hurt a dealer.
- **A new hold ends unrelated talks for good.** Ann is talking to Cy, who has made an offer, and she sends `HOLD bob ON`. That talk ends, and the two interests never meet again, even once the hold is lifted. This is NOTES.md's open question. If her talk was with Bob, those two don't meet through a willing third firm either. Nothing tells her that she has to enter the interest again.
- **A hold waits its turn.** Sent behind 300 other requests, `HOLD bob ON` took five seconds, and Bob accepted her standing offer meanwhile. The ticket wants to stop dealing "at once".
- **A hold can be refused when the disk or memory is full.** The dealer gets only `* BYE down`, and has no hold when it dials again.
- **A limit is cheap to find out.** With 26 requests and no deal, Ann found that Bob's limit on her was exactly 730, while he had a larger interest waiting.

### What else I tried, with no bug found

- 150 random sessions of 700 steps on the built relay, with five firms, tight limits, holds, least sizes, settling, redials and kills. Every reply, notice and listing matched a model of my own.
- Eight firms dealing, settling and setting holds at once, through 25 kills and shutdowns. No confirmed deal or hold was lost, and every purchase had its sale.
- Odd prices, numbers and spacing, lines of 512 and 513 bytes, a line cut short or split around a notice, two tokens for one firm, a replaced call, a half-closed call, a 46-second wait for the pace, and the real five-minute timeout.
- Data files removed, cut short or damaged, two relays on one folder, a linked, moved or deleted folder, a firm taken out of TOKENS and put back, and full memory.
- Size. After 900,000 abandoned talks, the requests that I timed took under 10 ms. When one go-between joined two camps, opening or ending all of its talks took 0.1 s with 200 firms, and 1 to 2 s with 500.
