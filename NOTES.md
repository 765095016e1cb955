# Notes

## Open questions
- **Does a deal ever stop counting?** SPEC.md has no settlement, so an agreed deal counts against both firms' limits for good, and a purchase doesn't offset a sale. A firm makes more room by raising its limit.
- **What is "the full amount" when the two interests differ?** It's taken to be the smaller one. A talk is never trimmed to fit a limit, since its size would give that limit away.
- **What if a firm lowers a limit during a talk?** Refusing, or ending only the talks that no longer fit, would tell the firm who it was talking to. So every talk in which it's buying or selling ends. A limit can't go below what's already been dealt.

## Rules that must always hold
1. My open talks and agreed deals with a firm never add up to more than my limit on it.
2. I'm never sent through a go-between when I could have dealt directly for the full amount.
3. No firm stands between two others unless it has said that it's willing.
4. The only name I'm told is the firm that I deal with directly, and only once we've agreed. Nobody sees my limits.
5. An abandoned talk gives back all of its room.
6. A deal is made only at a price that one side offered and the other accepted, and a go-between sells exactly what it buys.
7. A deal or a limit that was confirmed is never lost.
