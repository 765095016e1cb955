#!/usr/bin/env python3
"""One request opens 2,000 talks through one go-between, and then they all become deals at once.

busy_market.py limits what a request may cost while nobody can meet, so it makes no deals. This
checks the answers when everybody can: the largest limits are filled exactly, and DEALS lists every
deal, a page at a time. It prints its times, and sets no bound on them.

Every dealer is willing to stand between others, and has all the interests that it may. The buyers
have room only with each other, and so do the sellers, apart from one firm that has room with all.
So nobody meets until that firm sends BETWEEN ON. Set CAMP_SIZE to time a market of another size.
"""
import os
import time

from relay import UNPACED, Dealer, everyone, run_all, running, set_limits

CAMP_SIZE = int(os.environ.get("CAMP_SIZE", 100))
INTERESTS = 20
LIMIT = 10**12
GRAMS = LIMIT // INTERESTS
BUYERS = [f"buyer-{i}".ljust(32, "x") for i in range(CAMP_SIZE)]
SELLERS = [f"seller-{i}".ljust(32, "x") for i in range(CAMP_SIZE)]


def timed(what, action):
    began = time.monotonic()
    action()
    print(f"{what}: {(time.monotonic() - began) * 1000:.0f} ms", flush=True)


def set_camp_limits(dealer):
    camp = BUYERS if dealer.firm in BUYERS else SELLERS
    set_limits(dealer, camp + ["go-between"], lambda _: LIMIT)


def add_interests(dealer):
    side = "BUY" if dealer.firm in BUYERS else "SELL"
    run_all(dealer, ["BETWEEN ON"] + [f"{side} {GRAMS}"] * INTERESTS)


def deal(dealer):
    """A seller offers in every talk, and a buyer accepts every offer."""
    deals = 0
    while deals < INTERESTS:
        match dealer.notice().split():
            case ["*", "TALK", talk, "SELL", *_]:
                assert dealer.ask(f"OFFER {talk} 1000000000") == "OK"
            case ["*", "OFFER", talk, price]:
                assert dealer.ask(f"ACCEPT {talk} {price}") == "OK"
            case ["*", "DEAL", _, _, grams, _, firm, *_]:
                assert (int(grams), firm) == (GRAMS, "go-between")
                deals += 1
            case notice:
                assert notice[1] == "TALK", notice


with running(BUYERS + SELLERS + ["go-between"], *UNPACED):
    dealers = [Dealer(firm) for firm in BUYERS + SELLERS]
    go_between = Dealer("go-between")
    set_limits(go_between, BUYERS + SELLERS, lambda _: LIMIT)
    timed("setting the limits", lambda: everyone(dealers, set_camp_limits))
    timed("filling the market", lambda: everyone(dealers, add_interests))
    timed("one command in the full market", lambda: run_all(go_between, ["BETWEEN OFF"]))
    assert not any(dealer.notices for dealer in dealers)

    timed("opening every talk", lambda: run_all(go_between, ["BETWEEN ON"]))
    timed("agreeing every deal", lambda: everyone(dealers, deal))
    assert all(line.endswith(f" {LIMIT} {LIMIT}") for line in go_between.listing("LIMITS"))

    numbers = []
    while page := go_between.listing(f"DEALS {len(numbers)}"):
        assert len(page) <= 1000
        numbers += [int(line.split()[0]) for line in page]
    assert numbers == list(range(1, len(dealers) * INTERESTS + 1))
