#!/usr/bin/env python3
"""Once the relay's memory is full, a dealer can still sign in, check its book and get out.

Run this with --thorough. A development build's code takes 5 MB of the 32, which leaves the runtime
so little to spare that it may stop calls before the store is full.
"""
import os
import threading
from concurrent.futures import ThreadPoolExecutor

from relay import UNPACED, Dealer, limit_requests, open_line, running

os.environ["STET_MEMORY"] = "32M"
FILLERS = [f"{i}-".ljust(32, "x") for i in range(1000)]
is_full = threading.Event()


def fill_memory(firm):
    """Sets a limit on every other filler, unless the relay has no room for one."""
    if is_full.is_set():
        return
    dealer = Dealer(firm)
    requests = limit_requests(firm, FILLERS, lambda _: 5)
    dealer.send(requests)
    for _ in requests:
        if (line := dealer.read()) != "OK":
            assert line == "* BYE down", line
            is_full.set()
            break
    dealer.hang_up()


with running(["ann", "bob"] + FILLERS, *UNPACED):
    ann, bob = Dealer("ann"), Dealer("bob")
    open_line(ann, bob, 5)
    with ThreadPoolExecutor(16) as pool:
        list(pool.map(fill_memory, FILLERS))
    assert is_full.is_set()

    latecomers = [Dealer(firm) for firm in FILLERS[-20:]]
    assert all(dealer.listing("DEALS") == [] for dealer in latecomers)
    assert ann.ask("HOLD bob ON") == "OK"
    assert ann.listing("HOLDS") == ["bob"]
    assert ann.ask("LIMIT bob 0") == "OK"
    assert "bob 0 0" in Dealer("ann").listing("LIMITS")
