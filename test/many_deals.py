#!/usr/bin/env python3
"""SETTLE and UNSETTLED cost no more once settled deals have piled up.

The measure is the relay's processor time, compared with what it took before there were any. Set
PILE to the number of deals.
"""
import os

from relay import UNPACED, Dealer, cost, everyone, open_line, run_all, running

PILE = int(os.environ.get("PILE", 20_000))
INTERESTS = 20
SAMPLE = 1_000
MAX_SLOWDOWN = 3


def take_talks(dealer):
    talks = []
    while len(talks) < INTERESTS:
        if (words := dealer.notice().split())[1] == "TALK":
            talks.append(words[2])
    return talks


def make_deals(ann, bob, count):
    for _ in range(count // INTERESTS):
        run_all(ann, ["BUY 1"] * INTERESTS)
        run_all(bob, ["SELL 1"] * INTERESTS)
        run_all(bob, [f"OFFER {talk} 85" for talk in take_talks(bob)])
        run_all(ann, [f"ACCEPT {talk} 85" for talk in take_talks(ann)])


def settle(dealers, numbers):
    everyone(dealers, lambda dealer: run_all(dealer, [f"SETTLE {number}" for number in numbers]))
    for dealer in dealers:
        dealer.listing("LIMITS")
        dealer.notices.clear()


def list_nothing(dealer):
    for _ in range(200):
        dealer.send(["UNSETTLED"] * SAMPLE)
        assert all(dealer.reply() == "OK 0" for _ in range(SAMPLE))


def next_round(server, ann, bob, done):
    """Makes a sample of deals after those that are done, and returns what it costs to settle them."""
    make_deals(ann, bob, SAMPLE)
    return cost(server, lambda: settle([ann, bob], range(done + 1, done + SAMPLE + 1)))


with running(["ann", "bob"], *UNPACED) as server:
    ann, bob = Dealer("ann"), Dealer("bob")
    open_line(ann, bob, SAMPLE)
    listing = [cost(server, lambda: list_nothing(ann))]
    settling = [next_round(server, ann, bob, done) for done in range(0, PILE + 1, SAMPLE)]
    listing.append(cost(server, lambda: list_nothing(ann)))
    for what, costs in [("UNSETTLED", listing), ("SETTLE", settling)]:
        print(f"{what}: {costs[0]} ticks at first, and {costs[-1]} after {PILE} deals", flush=True)
        assert costs[-1] <= MAX_SLOWDOWN * costs[0], what

with running(["ann", "bob"]):
    ann = Dealer("ann")
    assert ann.listing("LIMITS") == [f"bob {SAMPLE} 0"] and ann.listing("UNSETTLED") == []
    assert len(ann.listing(f"DEALS {PILE}")) == SAMPLE
