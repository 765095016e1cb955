# Notes

## Rules that must always hold
1. My open talks and unsettled deals with a firm never add up to more than my limit on it.
2. I'm never sent through a go-between when a direct talk for the full amount would have fitted the limits and suited both least sizes.
3. No firm stands between two others unless it has said that it's willing.
4. The only name I'm told is the firm that I deal with directly, and only once we've agreed. No other firm is shown my limits.
5. An abandoned talk gives back all of its room.
6. A deal is made only at a price that one side offered and the other accepted, and a go-between sells exactly what it buys.
7. A deal or a limit that was confirmed is never lost.
8. I'm never put in a talk for less than my least size.
9. At the usual pace, no one firm's requests can get me cut off while I read 1,000 lines a second.
10. A deal's room comes back only as far as both of its firms have said that it's settled, and only once.
11. A figure that was confirmed is never lost, and what's settled is never undone.
12. While I have a firm on hold, I get no new deal with it, as a dealer or as a go-between.
13. A hold that was confirmed stays until I lift it myself.
14. No notice that I hear is older than a reply that came before it.
15. Once the relay has ended my call or seen me hang up, nothing that I left in it gives me a talk or a deal, whatever the disk does. But an acceptance that was already being carried out or saved by then makes its deal, since my offer stood when it was accepted. One that was only waiting for its turn, or for the disk to recover, doesn't.
16. A go-between's lower limit ends other dealers' talks only if they no longer fit it.

## Other rules
The owner has decided these:
- "The full amount" is the smaller interest. A talk is never trimmed to fit a limit, since its size would give that limit away. So a small direct talk comes before a larger one through a go-between, unless a least size rules it out.
- Lowering any limit ends every talk in which that firm is buying or selling, since ending only some would give a name away.
- A new limit takes effect at once, and probing can still find a limit. A delay would only slow a firm that probes with its own limits, and would hurt one that needs room now.
- A go-between that lowers its limit on a firm ends none of the talks that it stands in, if those with that firm and its unsettled deals with that firm together fit the new limit. Their offers stand, with no notice. Otherwise all that it stands in with that firm end. Talks in which it's buying or selling don't count toward the fit.
- A go-between is neither paid nor asked each time. Both of its deals are at the same price, and it hears nothing until they're made.
- A purchase doesn't offset a sale. Wherever the brief counts agreed deals, only their unsettled grams count.
- Each of a deal's two firms has a figure for it, which starts at 0, and the smaller is what's settled. A firm may lower its figure, but not below that. The other firm needn't be connected or have any room, and is the only one to hear of a change.
- Waiting interests meet at once in the room that settling frees, and the `SETTLE` notice comes before their `TALK`. Settling ends no talk and changes no limit, and interests that walked away from each other stay apart.
- A go-between's two deals are settled separately, whether or not it's still willing. Neither dealer is shown anything of the other's.
- `SETTLE` and `UNSETTLED` don't get slower as settled deals pile up.
- Deals that were saved before there was settlement start with both figures at 0, and settle like any other, even where several have the same terms.
- While either of two firms has the other on hold, they have no room with each other, however much is settled or a limit is raised. So neither can be the other's go-between, though they can meet through a third firm. Once neither has, waiting interests meet at once.
- A new hold ends every talk in which its owner is buying or selling, whichever firm it's on, since names must stay secret.
- A hold waits its turn like any request, and one that can't be saved isn't confirmed.
- A hold changes no limit, deal or figure, and stops no `LIMIT` or `SETTLE`. There's no notice of one. A `HOLD` that repeats how things stand changes nothing, and so ends no talk.
- If a call ends while the disk is failing, then within two seconds of its recovery that call's talks have freed their room, and their dealers, if still connected, have heard `ENDED`. A later call from the same firm is untouched.
- Over TLS, shutting the sending side with no `close_notify` can't be told from a cut line, so it counts as a dropped line. Requests that are waiting for their turn aren't carried out.
- Holds are saved as limits are. Data that was saved before there were holds has none.
- Two interests can meet, by any route, only if the smaller is at least the least size of each. A pair that can't meet holds up nobody. If a deal leaves less than the least size, the least size becomes what's left. No reply or notice shows a least size.
- Each firm has an allowance of 200 requests, which starts full and refills at 20 a second. Every request after signing in spends one, even if it's refused, and dialing again doesn't refill it. With none left, requests wait in order. Waiting never ends a call, stops that firm's notices, or holds up another firm or a shutdown.

And these fill in the rest:
- A change has happened once it's saved, so a listing doesn't wait for another firm's change that's still being saved. It leaves that out, and the notice follows.
- A request that's still waiting for its turn when the call ends, as at a shutdown, when the firm dials again or when it has fallen behind, isn't carried out.
- A caller that has only closed its sending side still has all of its requests answered, provided that over TLS it sent `close_notify` first. A hang-up looks the same until a reply bounces, so a waiting request or two may be carried out after one.
- While the disk's syncs are failing, a sign-in, a command or a notice ends its call with `BYE down`. A listing is still answered if no notice has to come before it.
- A new hold ends its owner's talks even if the other firm already has the owner on hold. Lifting one ends no talk.
- A limit can't go below what's been dealt and is still unsettled.
- A figure above 10^12 gets `ERR bad` whatever deal it names, like any other amount that's out of range.
- Interests are served largest first, and oldest first among equals. Each meets the oldest counterpart that can take all of it, and whose least size it reaches.
- A talk has one go-between at most, which is the one with the most room on its tighter side.
- An interest is in one talk at a time. What's left after a deal waits again, with the same number and its place in line.
- Only the price is haggled over. There's no free text, which could carry a name.
- Two interests don't meet again, by any route, once a dealer has ended their talk, even by lowering a limit or by a hold, or it has run out of time. If their go-between ended it, they may.
- A go-between ends the talks that it stands in by hanging up or by `BETWEEN OFF`. By putting a firm on hold, it ends those with that firm.
- A dealer isn't told why a talk ended, whether it had a go-between, or how much room its talks hold with any one firm.
- When several talks end at once, a dealer hears of them in the order of its own talk numbers. When several start at once, they're numbered and told in the order of its own interests.
- A firm has one call at a time, and a new one replaces the old. The numbers of interests and talks start again with each call, and a firm's deal numbers never do.
- When the disk or memory is full, a request that would add data, as a new figure or hold may, ends the call with `BYE down`. Dealers can still sign in, and list their limits, holds and deals.
- A restart ends every call, and so every interest and talk.
- A caller is cut off for a line of over 512 bytes, or falling 10,000 notices behind. It's also cut off, with no `BYE`, for 30 seconds of silence before signing in, taking 30 seconds to finish a line, or keeping the relay waiting a minute to send.
- Limits, holds and deals belong to a firm's name, so they're still there if the name is removed from TOKENS and later put back.
