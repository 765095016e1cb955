#!/usr/bin/env python3
"""No kind of request holds up a full market, whatever is keeping its interests from meeting.

The measure is the relay's processor time, compared with what it takes for every firm to list its
limits. So it doesn't depend on the machine's speed, or on what else is running. full_market.py
covers a full market in which everyone does meet.
"""
from functools import partial

from relay import UNPACED, Dealer, cost, everyone, run_all, running, set_limits

FIRMS = [f"{i}-".ljust(32, "x") for i in range(200)]
EVEN = set(FIRMS[::2])
AMPLE = 10**9
REPEATS = 20
MAX_COST = 3  # For one request, in listings of every firm's limits.


def by_camp(firm, _):
    return "BUY 1000" if firm in EVEN else "SELL 1000"


# Each has one firm's limit on another, and a firm's interest at each position.
MARKETS = {
    "one-sided": (lambda a, b: AMPLE, lambda firm, i: "BUY 1000"),
    "short of room": (lambda a, b: 10, by_camp),
    "two camps": (lambda a, b: AMPLE if (a in EVEN) == (b in EVEN) else 0, by_camp),
    "sellers too small": (
        lambda a, b: AMPLE,
        lambda firm, i: "BUY 1000 MIN 1000" if firm in EVEN else "SELL 999",
    ),
    "all or nothing, on both sides": (
        lambda a, b: AMPLE,
        lambda firm, i: "BUY 1000 MIN 1000" if i % 2 else "SELL 999 MIN 999",
    ),
}


def repeat(action):
    for i in range(REPEATS):
        action(i)


def list_all_limits(dealers):
    for dealer in dealers:
        dealer.listing("LIMITS")


def add_and_withdraw(dealer, request):
    run_all(dealer, [f"WITHDRAW {dealer.ask(request).split()[1]}"])


def check(market, limit_on, interest_of):
    with running(FIRMS, *UNPACED) as server:
        dealers = [Dealer(firm) for firm in FIRMS]
        everyone(dealers, lambda dealer: set_limits(dealer, FIRMS, partial(limit_on, dealer.firm)))
        unit = cost(server, partial(repeat, lambda _: list_all_limits(dealers)))
        for dealer in dealers:
            run_all(dealer, ["BETWEEN ON"] + [interest_of(dealer.firm, i) for i in range(19)])

        # Each action has how many requests it makes.
        ann, other = dealers[0], FIRMS[2]
        actions = {
            "a large purchase": (2, lambda _: add_and_withdraw(ann, "BUY 1000")),
            "a large sale": (2, lambda _: add_and_withdraw(ann, "SELL 1000")),
            "a small purchase": (2, lambda _: add_and_withdraw(ann, "BUY 1")),
            "a small sale": (2, lambda _: add_and_withdraw(ann, "SELL 1")),
            "raising a limit": (1, lambda i: run_all(ann, [f"LIMIT {other} {AMPLE + 1 + i}"])),
            "lowering a limit": (1, lambda i: run_all(ann, [f"LIMIT {other} {AMPLE - i}"])),
            "stepping out and in": (2, lambda _: run_all(ann, ["BETWEEN OFF", "BETWEEN ON"])),
            "a hold and its lifting": (
                2,
                lambda _: run_all(ann, [f"HOLD {other} ON", f"HOLD {other} OFF"]),
            ),
            "dialing and hanging up": (2, lambda i: Dealer(FIRMS[-1 - i]).hang_up()),
        }
        for what, (requests, action) in actions.items():
            spent = cost(server, partial(repeat, action)) / requests / unit
            print(f"{market}: {what}: {spent:.2f}", flush=True)
            assert spent <= MAX_COST, what


for market, (limit_on, interest_of) in MARKETS.items():
    check(market, limit_on, interest_of)
