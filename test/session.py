#!/usr/bin/env python3
"""Makes a deal through a go-between on the built relay, and settles it after a restart."""
from relay import Dealer, running

FIRMS = ["ann", "bob", "cy"]

with running(FIRMS):
    ann, bob, cy = map(Dealer, FIRMS)
    for request in ["LIMIT ann 5000", "LIMIT bob 5000", "BETWEEN ON"]:
        assert cy.ask(request) == "OK"
    assert ann.ask("LIMIT cy 1000") == bob.ask("LIMIT cy 1000") == "OK"

    assert ann.ask("BUY 400") == bob.ask("SELL 1000") == "OK 1"
    assert ann.notice() == "* TALK 2 BUY 400 FOR 1"
    assert bob.notice() == "* TALK 2 SELL 400 FOR 1"
    assert bob.ask("OFFER 2 85.25") == "OK"
    assert ann.notice() == "* OFFER 2 85.25"
    assert ann.ask("ACCEPT 2 85.25") == "OK"
    assert ann.notice().startswith("* DEAL 1 BUY 400 85.25 cy ")
    assert bob.notice().startswith("* DEAL 1 SELL 400 85.25 cy ")

with running(FIRMS):
    assert Dealer("ann").listing("LIMITS") == ["bob 0 0", "cy 1000 400"]
    deals = [line.rsplit(" ", 1)[0] for line in Dealer("cy").listing("DEALS")]
    assert deals == ["1 SELL 400 85.25 ann", "2 BUY 400 85.25 bob"]

with running(FIRMS):
    ann, cy = Dealer("ann"), Dealer("cy")
    assert ann.ask("SETTLE 1") == "OK 0" and cy.notice() == "* SETTLE 1 0 400"
    assert cy.ask("SETTLE 1 150") == "OK 150" and ann.notice() == "* SETTLE 1 400 150"
    [owed] = ann.listing("UNSETTLED")
    assert owed.startswith("1 BUY 400 85.25 cy ") and owed.endswith("Z 400 150")
    assert cy.ask("SETTLE 1") == "OK 400" and ann.notice() == "* SETTLE 1 400 400"
    assert ann.listing("LIMITS") == ["bob 0 0", "cy 1000 0"]
