# Notes

## Open questions
- **Does a deal ever stop counting?** SPEC.md has no settlement, so an agreed deal counts against both firms' limits for good, and a purchase doesn't offset a sale. A firm makes more room by raising its limit.
- **What is "the full amount" when the two interests differ?** It's taken to be the smaller one. A talk is never trimmed to fit a limit, since its size would give that limit away. So a small direct talk comes before a larger one through a go-between. And a talk for 1 gram holds the whole of a large interest until a dealer leaves it or it runs out of time, even if a full match arrives meanwhile.
- **What if a firm lowers a limit during a talk?** Refusing, or ending only the talks that no longer fit, would tell the firm who it was talking to. So every talk in which it's buying or selling ends, and those interests don't meet again until one is entered afresh. A limit can't go below what's already been dealt.
- **How much may a firm infer?** It's never told a name, but it knows its own limits. If it has room with only one firm, or a talk starts just as it raises a limit, it can tell who it would deal with directly. So by opening one limit at a time and leaving each talk, it can list who is selling and how much, without ever dealing. It can't be sure that the firm isn't a go-between. By trying different amounts, it can also estimate that firm's limit on it. And since direct talks come first, a dealer whose large interest meets a small counterpart, and a larger one straight afterward, can guess that the second has a go-between. So can a dealer whose talk ends and starts again at once for the same odd amount. Nothing prevents any of this. Should a new limit take effect only after a delay, or at a fixed time?
- **Should there be a limit on how fast a firm may send?** There's none. A firm that floods a talk with offers can put a slower reader 10,000 notices behind within seconds. That dealer is then cut off, and loses its talks with everyone else. A limit would stop that, but would also slow an honest program that quotes quickly.
- **Is a go-between paid, or asked each time?** Neither. Both of its deals are at the same price, and it hears nothing until they're made.

## Rules that must always hold
1. My open talks and agreed deals with a firm never add up to more than my limit on it.
2. I'm never sent through a go-between when I could have dealt directly for the full amount.
3. No firm stands between two others unless it has said that it's willing.
4. The only name I'm told is the firm that I deal with directly, and only once we've agreed. No other firm is shown my limits.
5. An abandoned talk gives back all of its room.
6. A deal is made only at a price that one side offered and the other accepted, and a go-between sells exactly what it buys.
7. A deal or a limit that was confirmed is never lost.

## Other rules
- Interests are served largest first, and oldest first among equals. Each meets the oldest counterpart that can take all of it.
- A talk has one go-between at most, which is the one with the most room on its tighter side.
- An interest is in one talk at a time. What's left after a deal waits again, with the same number and its place in line.
- Only the price is haggled over. There's no free text, which could carry a name.
- Two interests don't meet again, by any route, once a dealer has ended their talk or it has run out of time. If their go-between ended it, they may.
- A go-between ends the talks that it stands in by hanging up or by `BETWEEN OFF`. By lowering its limit on a firm, it ends those with that firm.
- A dealer isn't told why a talk ended, whether it had a go-between, or how much room its talks hold with any one firm.
- When several talks end at once, a dealer hears of them in the order of its own talk numbers. When several start at once, they're numbered and told in the order of its own interests.
- A firm has one call at a time, and a new one replaces the old. The numbers of interests and talks start again with each call, and a firm's deal numbers never do.
- When the disk or memory is full, a request that would add data ends the call with `BYE down`. Dealers can still sign in, and list their limits and deals.
- A restart ends every call, and so every interest and talk.
- A caller is cut off for a line of over 512 bytes, or falling 10,000 notices behind. It's also cut off, with no `BYE`, for 30 seconds of silence before signing in, taking 30 seconds to finish a line, or keeping the relay waiting a minute to send.
- Limits and deals belong to a firm's name, so they're still there if the name is removed from TOKENS and later put back.
