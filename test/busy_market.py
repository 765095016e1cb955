#!/usr/bin/env python3
"""No kind of request holds up a full market, whatever is keeping its interests from meeting.

The measure is the relay's processor time, compared with what it takes for every firm to list its
limits. So it doesn't depend on the machine's speed, or on what else is running.
"""
from relay import UNPACED, Dealer, everyone, processor_time, run_all, running

FIRMS = [f"{i}-".ljust(32, "x") for i in range(200)]
EVEN = set(FIRMS[::2])
AMPLE = 10**9
REPEATS = 20
MAX_COST = 3  # For one request, in listings of every firm's limits.


def by_camp(firm, _):
    return "BUY 1000" if firm in EVEN else "SELL 1000"


# Each has one firm's limit on another, and a firm's interest at each position.
MARKETS = {
    "one-sided": (lambda a, b: AMPLE, lambda firm, i: "BUY 1000"),
    "short of room": (lambda a, b: 10, by_camp),
    "two camps": (lambda a, b: AMPLE if (a in EVEN) == (b in EVEN) else 0, by_camp),
    "sellers too small": (
        lambda a, b: AMPLE,
        lambda firm, i: "BUY 1000 MIN 1000" if firm in EVEN else "SELL 999",
    ),
    "all or nothing, on both sides": (
        lambda a, b: AMPLE,
        lambda firm, i: "BUY 1000 MIN 1000" if i % 2 else "SELL 999 MIN 999",
    ),
}


def cost(server, action):
    """The average processor time of each request. The action returns how many it made."""
    before = processor_time(server)
    requests = sum(action(i) for i in range(REPEATS))
    return (processor_time(server) - before) / requests


def set_limits(dealer, limit_on):
    others = [firm for firm in FIRMS if firm != dealer.firm]
    run_all(dealer, [f"LIMIT {other} {limit_on(dealer.firm, other)}" for other in others])


def list_all_limits(dealers):
    for dealer in dealers:
        dealer.listing("LIMITS")
    return 1


def ask_all(dealer, *requests):
    run_all(dealer, requests)
    return len(requests)


def add_and_withdraw(dealer, request):
    return 1 + ask_all(dealer, f"WITHDRAW {dealer.ask(request).split()[1]}")


def dial_again(firm):
    Dealer(firm).hang_up()
    return 2


def check(market, limit_on, interest_of):
    with running(FIRMS, *UNPACED) as server:
        dealers = [Dealer(firm) for firm in FIRMS]
        everyone(dealers, lambda dealer: set_limits(dealer, limit_on))
        unit = cost(server, lambda _: list_all_limits(dealers))
        for dealer in dealers:
            run_all(dealer, ["BETWEEN ON"] + [interest_of(dealer.firm, i) for i in range(19)])

        ann = dealers[0]
        actions = {
            "a large purchase": lambda _: add_and_withdraw(ann, "BUY 1000"),
            "a large sale": lambda _: add_and_withdraw(ann, "SELL 1000"),
            "a small purchase": lambda _: add_and_withdraw(ann, "BUY 1"),
            "a small sale": lambda _: add_and_withdraw(ann, "SELL 1"),
            "raising a limit": lambda i: ask_all(ann, f"LIMIT {FIRMS[2]} {AMPLE + 1 + i}"),
            "lowering a limit": lambda i: ask_all(ann, f"LIMIT {FIRMS[2]} {AMPLE - i}"),
            "stepping out and in": lambda _: ask_all(ann, "BETWEEN OFF", "BETWEEN ON"),
            "a hold and its lifting": lambda _: ask_all(
                ann, f"HOLD {FIRMS[2]} ON", f"HOLD {FIRMS[2]} OFF"
            ),
            "dialing and hanging up": lambda i: dial_again(FIRMS[-1 - i]),
        }
        for what, action in actions.items():
            spent = cost(server, action) / unit
            print(f"{market}: {what}: {spent:.2f}", flush=True)
            assert spent <= MAX_COST, what


for market, (limit_on, interest_of) in MARKETS.items():
    check(market, limit_on, interest_of)
