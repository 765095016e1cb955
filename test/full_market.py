#!/usr/bin/env python3
"""Fills the market in a way that makes matching slow, and then lets everyone deal at once.

Every firm is a willing go-between and has all the interests it may. The buyers trade only with each
other, and so do the sellers, so each search tries everything and finds nothing. Then one firm opens
its limits to both camps. Set CAMP_SIZE to time a market of another size.
"""
import os
import time

from relay import UNPACED, Dealer, everyone, run_all, running

CAMP_SIZE = int(os.environ.get("CAMP_SIZE", 100))
INTERESTS = 20
GRAMS = 10**12 // INTERESTS
BUYERS = [f"buyer-{i}".ljust(32, "x") for i in range(CAMP_SIZE)]
SELLERS = [f"seller-{i}".ljust(32, "x") for i in range(CAMP_SIZE)]


def timed(what, action):
    began = time.monotonic()
    action()
    print(f"{what}: {(time.monotonic() - began) * 1000:.0f} ms", flush=True)


def set_limits(dealer):
    camp = BUYERS if dealer.firm in BUYERS else SELLERS
    others = [firm for firm in camp + ["bridge"] if firm != dealer.firm]
    run_all(dealer, [f"LIMIT {firm} {GRAMS * INTERESTS}" for firm in others])


def add_interests(dealer):
    side = "BUY" if dealer.firm in BUYERS else "SELL"
    run_all(dealer, ["BETWEEN ON"] + [f"{side} {GRAMS}"] * INTERESTS)


def deal(dealer):
    """A seller offers in every talk, and a buyer accepts every offer."""
    deals = 0
    while deals < INTERESTS:
        match dealer.notice().split():
            case ["*", "TALK", talk, "SELL", *_]:
                assert dealer.ask(f"OFFER {talk} 1000000000") == "OK"
            case ["*", "OFFER", talk, price]:
                assert dealer.ask(f"ACCEPT {talk} {price}") == "OK"
            case ["*", "DEAL", _, _, grams, _, firm, *_]:
                assert (int(grams), firm) == (GRAMS, "bridge")
                deals += 1
            case notice:
                assert notice[1] == "TALK", notice


with running(BUYERS + SELLERS + ["bridge"], *UNPACED):
    dealers = [Dealer(firm) for firm in BUYERS + SELLERS]
    bridge = Dealer("bridge")
    run_all(bridge, [f"LIMIT {firm} {GRAMS * INTERESTS}" for firm in BUYERS + SELLERS])
    timed("setting the limits", lambda: everyone(dealers, set_limits))
    timed("filling the market", lambda: everyone(dealers, add_interests))
    timed("one command in the full market", lambda: run_all(bridge, ["BETWEEN OFF"]))
    assert not any(dealer.notices for dealer in dealers)

    timed("opening every talk", lambda: run_all(bridge, ["BETWEEN ON"]))
    timed("agreeing every deal", lambda: everyone(dealers, deal))
    assert all(line.endswith(f" {10**12} {10**12}") for line in bridge.listing("LIMITS"))

    numbers = []
    while page := bridge.listing(f"DEALS {len(numbers)}"):
        assert len(page) <= 1000
        numbers += [int(line.split()[0]) for line in page]
    assert numbers == list(range(1, len(dealers) * INTERESTS + 1))
