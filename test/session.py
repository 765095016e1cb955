#!/usr/bin/env python3
"""Runs a short session against the built relay, over real sockets and across a restart."""
from relay import Dealer, running

FIRMS = ["ann", "bob", "cy"]

with running(FIRMS):
    assert Dealer("ann").ask("LIMIT cy 1000") == "OK"

with running(FIRMS):
    assert Dealer("ann").listing("LIMITS") == ["bob 0 0", "cy 1000 0"]
