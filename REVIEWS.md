# Reviews

## 2027-01-09, at 19fde9e

### Bugs

**1. While the disk is full, a call can end and leave its firm in the market. Deals are then made in its name, even with the firm that it just tried to put on hold.**

Input, at the usual pace, with eight buyers a0 to a7 and eight sellers b0 to b7:
1. Each pair sets limits of 1000 on each other. The buyer sends `BUY 400`, the seller `SELL 400`, and the buyer `OFFER 2 85`.
2. The disk fills. I used `strace -f -p PID -e trace=pwrite64,fallocate -e inject=pwrite64,fallocate:error=ENOSPC`.
3. Each buyer puts its seller on hold, 50 ms apart, as in `HOLD b1 ON` from a1. Each gets `* BYE down`, and its connection closes.
4. A second later the disk has room again (stop strace). After another second or two, each seller sends `ACCEPT 2 85`.

The right answer is `* ENDED 2` and `ERR no_talk` for every seller, and no deal. README.md says that after `BYE` the call is over, and that hanging up withdraws your interests and ends your talks. The test "with the disk full, a new hold isn't confirmed, but no offer is left standing" expects the same, with one dealer.

In each of eight runs, three to five of the eight sellers got `OK`, including one run that waited a minute before accepting. When a1 dialed in again, its `DEALS` had `1 BUY 400 85 b1 …`. The log said `can't end a1's call: it can't be saved now: full`. It depends on timing: with two or four pairs 20 ms apart, I never saw it.

It doesn't need a hold. I also made writes fail with `prlimit --pid PID --fsize=100:unlimited`, while two other firms kept dialing in and sending `LIMIT ann 5`. Ann hung up in the middle of that second, and then writes worked again. Each of these happened five times out of five, though not with the injected ENOSPC:
- Bob accepted the offer that she had left, and she had a deal.
- Her waiting `BUY 400` started a new talk with Bob's later `SELL 400`.
- She had sent `BETWEEN ON`, which lasts only for the call. A later talk between Bob and Eve went through her, and gave her two deals. NOTES.md says that a go-between steps out by hanging up, and rule 3 needs it to be willing.

### For the owner to decide

I tried each of these, and it does what README.md or NOTES.md says, but it could hurt a dealer.
- **A new hold ends unrelated talks for good.** Ann is talking to Cy, who has made an offer, and she sends `HOLD bob ON`. That talk ends, and the two interests never meet again, even once the hold is lifted. This is NOTES.md's open question. If her talk was with Bob, those two don't meet through a willing third firm either. Nothing tells her that she has to enter the interest again.
- **A hold waits its turn.** Sent behind 300 other requests, `HOLD bob ON` took five seconds, and Bob accepted her standing offer meanwhile. The ticket wants to stop dealing "at once".
- **A hold can be refused when the disk or memory is full.** The dealer gets only `* BYE down`, and has no hold when it dials again.
- **A limit is cheap to find out.** With 26 requests and no deal, Ann found that Bob's limit on her was exactly 730, while he had a larger interest waiting.

### What else I tried, with no bug found

- 150 random sessions of 700 steps on the built relay, with five firms, tight limits, holds, least sizes, settling, redials and kills. Every reply, notice and listing matched a model of my own.
- Eight firms dealing, settling and setting holds at once, through 25 kills and shutdowns. No confirmed deal or hold was lost, and every purchase had its sale.
- Odd prices, numbers and spacing, lines of 512 and 513 bytes, a line cut short or split around a notice, two tokens for one firm, a replaced call, a half-closed call, a 46-second wait for the pace, and the real five-minute timeout.
- Data files removed, cut short or damaged, two relays on one folder, a linked, moved or deleted folder, a firm taken out of TOKENS and put back, and full memory.
- Size. After 900,000 abandoned talks, the requests that I timed took under 10 ms. When one go-between joined two camps, opening or ending all of its talks took 0.1 s with 200 firms, and 1 to 2 s with 500.

## 2027-01-09, second review, at 43599c4

The code is the same as above. This review looked where that one didn't.

### Bugs

**1. Bug 1 above needs neither a full disk nor a race. A brief disk error during one dealer's request is enough.** So README.md's "While the disk is full" understates it, and a fix has to cover this input too.

1. Ann and Bob set limits of 1000 on each other. She sends `BUY 400`, he sends `SELL 400`, and she sends `OFFER 2 85`.
2. Syncs start to fail: `strace -f -p PID -e trace=fdatasync,fsync -e inject=fdatasync,fsync:error=EIO`.
3. Ann sends `HOLD bob ON`. She gets `* BYE down`, and her connection closes.
4. A second later the disk works again (stop strace). Two seconds after that, Bob sends `ACCEPT 2 85`.

The right answer is `* ENDED 2` and `ERR no_talk`, since her call is over. Bob got `OK` five times out of five, and Ann's `DEALS` then had `1 BUY 400 85 bob …`. Three failed syncs in all were enough (`error=EIO:when=1..2`, also five out of five), and two weren't. The same happened when Ann simply hung up just after another firm's `LIMIT` had failed, with either EIO or ENOSPC.

**2. When both firms settle at once, one is told its old figure after its new one has been confirmed, and no later notice corrects it.**

Ann has bought 400 from Bob, as deal 1. On a healthy relay at the usual pace, he sends `SETTLE 1`, and she sends `SETTLE 1` straight afterward, without waiting for anything. She hears:

    OK 400
    * SETTLE 1 0 400

The notice's first figure is her own. So the last that she hears is that her figure is 0 and nothing is settled, when the deal is wholly settled and `UNSETTLED` is empty. Nothing marks the notice as old. A client that keeps its book from what it hears shows 400 grams still owed, and after a part settlement it would work out its next total from the wrong figure.

The right answer is `* SETTLE 1 0 400` and then `OK 400`, which is the order in which they happened, or else a notice with the figures as they now are. README.md says that a notice can come before a reply, but not that it can be older than a reply that it follows.

It happened on 19 of 20 fresh relays. With a gap between the two requests, it happened 12 times in 20 at 1 ms, and never at 5 ms. With each sync slowed by 20 ms, a gap of 10 ms did it. The saved figures and the room were right.

### For the owner to decide

- **A deal with a firm can be announced after the hold on it is confirmed.** Bob accepts Ann's offer just as she sends `HOLD bob ON`. She hears `OK` and then `* DEAL 2 BUY 400 85 bob … FROM 4`, 20 times out of 20. The deal was made first, so rule 12 holds, but to her it looks broken. It's the same order of lines as in bug 2.
- **A go-between can stop two dealers from agreeing, unseen.** Cy has the most room with Ann and Bob, and lowers its limit on Ann by a gram after each offer. Each time the offer is lost, and the new talk goes through Cy again, though Dee is willing and has room. All 50 acceptances got `ERR no_talk`. Cy needn't see the offers, since it can do this 20 times a second. The dealers aren't told who is doing it, or that they have a go-between.
- **Over TLS, closing the sending side can drop waiting requests.** NOTES.md says that all are answered. Ann sent 259 `LIMIT`s and `HOLD bob ON`, and shut the socket's sending side with no TLS `close_notify`. She got 200 replies and a reset, and had no hold. With `close_notify`, or without TLS, she got 260 replies to 260 requests. It may be fair to treat this as a dropped line, but then NOTES.md should say so.

### What else I tried, with no bug found

- TLS 1.2 and 1.3, with RSA and EC keys and a mismatched key. Also `BYE` over TLS, a record split around a notice, a stalled handshake, a half-sent line, an idle call and a 70-second wait for the pace. Half of a TLS record from a signed-in dealer doesn't start the 30 seconds to finish a line, which seems harmless.
- Rule 9, for 90 seconds each, with and without TLS: a go-between in all 20 of Ann's talks kept lowering a limit, switching a hold, or lowering and dialing again. She was never cut off. A dealer who stopped reading was cut off after a minute, and its talk ended.
- One firm dialing in on up to 8,000 connections at once, which the pace doesn't limit. A dealer in a talk waited 0.6 s at most.
- Syncs that took 3 and 40 seconds, signing in while the disk was full and eight firms tried to write, and restarts with the disk full and after 199,000 deals had filled the memory.
- Data passed back and forth among real builds from before figures, from before holds, and today's, after kills and clean stops. Nothing was lost, and each older build refused the data that it couldn't keep.
- 2,000 and 6,000 talks through go-betweens running out of time together, on the real clock. Every dealer was told of each.
