# Notes

## Rules that must always hold
1. My open talks and unsettled deals with a firm never add up to more than my limit on it.
2. I'm never sent through a go-between when a direct talk for the full amount would have fitted the limits and suited both least sizes.
3. No firm stands between two others unless it has said that it's willing.
4. The only name I'm told is the firm that I deal with directly, and only once we've agreed. No other firm is shown my limits.
5. An abandoned talk gives back all of its room.
6. A deal is made only at a price that one side offered and the other accepted, and a go-between sells exactly what it buys.
7. A deal or a limit that was confirmed is never lost.
8. I'm never put in a talk for less than my least size.
9. At the usual pace, no one firm's requests can get me cut off while I read 1,000 lines a second.
10. A deal's room comes back only as far as both of its firms have said that it's settled, and only once.
11. A figure that was confirmed is never lost, and what's settled is never undone.
12. While I have a firm on hold, I get no new deal with it, as a dealer or as a go-between.
13. A hold that was confirmed stays until I lift it myself.
14. No notice that I hear is older than a reply that came before it.
15. Once the relay has ended my call or seen me hang up, nothing that I left in it gives me a talk or a deal, whatever the disk does. But an acceptance that was already being carried out or saved by then makes its deal, since my offer stood when it was accepted. One that was only waiting for its turn, or for the disk to recover, doesn't.
16. A go-between's lower limit ends other dealers' talks only if they no longer fit it.

## Other rules
README.md has the protocol's rules, and these are the ones that it leaves out.

The owner has decided the main point of each of these:
- "The full amount" is the smaller interest. A talk is never trimmed to fit a limit, since its size would give that limit away. So a small direct talk comes before a larger one through a go-between, unless a least size rules it out.
- A lower limit or a new hold ends all of its owner's own talks, even if the other firm already has the owner on hold. So those talks don't count toward whether the ones that it stands in fit the limit. The ones that it spares keep their offers, with no notice. Lifting or repeating a hold ends none.
- Two firms with a hold between them have no room, however much is settled or a limit is raised, and a hold stops no `LIMIT`. Once neither has one, waiting interests meet at once.
- A go-between is neither paid nor asked each time. Both of its deals are at the same price, and it hears nothing until they're made. They're settled separately, whether or not it's still willing, and neither dealer is shown anything of the other's.
- A purchase doesn't offset a sale. Wherever the brief counts agreed deals, only their unsettled grams count.
- A firm can give a figure whether or not the deal's other firm is connected or has any room. Only that firm hears of it, and before any `TALK` that starts in the freed room.
- A full or failing disk ends a call with `BYE down` when something can't be saved. With the disk or memory full, that's only a request that would add data, as a new figure or hold may, so dealers can still sign in and list their limits, holds and deals. While syncs are failing, it's any sign-in, command or notice, and a listing is answered only if no notice has to come before it. Within two seconds of the disk's recovery, the talks of the calls that ended have freed their room, and their dealers, if still connected, have heard `ENDED`. A later call from the same firm is untouched.

And these fill in the rest:
- Interests are served largest first, and oldest first among equals. Each meets the oldest counterpart that can take all of it, and whose least size it reaches. Least sizes apply by any route, and a pair that can't meet holds up nobody.
- A talk has one go-between at most, which is the one with the most room on its tighter side, and the first by name among equals.
- An interest is in one talk at a time. What's left after a deal waits again, with the same number and its place in line.
- Only the price is haggled over. There's no free text, which could carry a name.
- Two interests don't meet again, by any route or however much is settled, once a dealer has ended their talk or it has run out of time. They may if their go-between ended it, whether by hanging up, `BETWEEN OFF`, a lower limit or a hold.
- A dealer isn't told why a talk ended, whether it had a go-between, or how much room its talks hold with any one firm.
- When several talks end at once, a dealer hears of them in the order of its own talk numbers. When several start at once, they're numbered and told in the order of its own interests.
- A change has happened once it's saved, so a listing doesn't wait for another firm's change that's still being saved. It leaves that out, and the notice follows.
- A firm has one call at a time. A new one replaces the old, and a restart ends them all. The numbers of interests and talks start again with each call, and a firm's deal numbers never do.
- A request that's still waiting for its turn when the call ends, as at a shutdown, when the firm dials again or when it has fallen behind, isn't carried out. But a hang-up looks like a closed sending side until a reply bounces, so a waiting request or two may be carried out after one.
- A caller is cut off for a line of over 512 bytes, or falling 10,000 notices behind. It's also cut off, with no `BYE`, for 30 seconds of silence before signing in, taking 30 seconds to finish a line, or keeping the relay waiting a minute to send.
- A request's words are case-sensitive, and any spaces, tabs or carriage returns may surround them. A number may have leading zeros, but no sign. A figure above 10^12 gets `ERR bad` whatever deal it names, like any other amount that's out of range.
- Limits, holds and deals belong to a firm's name, so they're still there if the name is removed from TOKENS and later put back. Meanwhile, other firms can list and settle their deals with it, but can't list or change their limits or holds on it.
