#!/usr/bin/env python3
"""However Bob floods, Ann keeps her talk with Cy while she reads 1,000 lines a second.

The four floods run side by side on one relay, each among firms of its own.
"""
import contextlib
import itertools
import socket
import threading
import time

from relay import Dealer, everyone, open_line, run_all, running

SECONDS = 25
LINES_A_SECOND = 1000
AMPLE = 100_000


# Each of these prepares a flood, and returns Bob's endless requests.


def offers(ann, bob, dee):
    open_line(ann, bob, AMPLE)
    assert ann.ask("BUY 10") == "OK 3" and bob.ask("SELL 10") == "OK 1"
    return itertools.cycle(["OFFER 2 85", "OFFER 2 86"])


def interests(ann, bob, dee):
    open_line(ann, bob, AMPLE)
    assert ann.ask("BUY 10") == "OK 3"
    return (line for n in itertools.count(1, 2) for line in ["SELL 10", f"WITHDRAW {n}"])


def stand_between(ann, bob, dee):
    open_line(ann, bob, 10**9)
    open_line(dee, bob, AMPLE)
    run_all(ann, ["BUY 10"] * 19)
    run_all(dee, ["SELL 10"] * 19)
    assert bob.ask("BETWEEN ON") == "OK"


def stepping(ann, bob, dee):
    stand_between(ann, bob, dee)
    return itertools.cycle(["BETWEEN OFF", "BETWEEN ON"])


def lowering(ann, bob, dee):
    stand_between(ann, bob, dee)
    return itertools.cycle(f"LIMIT {ann.firm} {grams}" for grams in [189, 190])  # The talks need 190.


FLOODS = [offers, interests, stepping, lowering]


def firms_of(flood):
    return [f"{name}-{flood.__name__}" for name in ["ann", "bob", "cy", "dee"]]


def until_hung_up(action):
    """Repeats the action in the background, until its socket is shut."""

    def repeat():
        with contextlib.suppress(OSError):
            while action():
                pass

    threading.Thread(target=repeat, daemon=True).start()


def send_some(dealer, requests):
    dealer.send(itertools.islice(requests, 100))
    return True


def read_slowly(dealer):
    """Reads notices for the length of the flood, and returns how many there were."""
    began = time.monotonic()
    count = 0
    while time.monotonic() < began + SECONDS:
        line = dealer.read()
        assert not line.startswith("* BYE"), f"{dealer.firm} heard {line}"
        count += 1
        time.sleep(max(0, began + count / LINES_A_SECOND - time.monotonic()))
    return count


def check(flood):
    ann, bob, cy, dee = map(Dealer, firms_of(flood))
    open_line(ann, cy, AMPLE)
    assert ann.ask("BUY 400") == cy.ask("SELL 400") == "OK 1"
    assert cy.notice() == "* TALK 2 SELL 400 FOR 1"

    requests = flood(ann, bob, dee)
    until_hung_up(lambda: send_some(bob, requests))
    until_hung_up(bob.lines.readline)
    until_hung_up(dee.lines.readline)
    print(f"{flood.__name__}: Ann read {read_slowly(ann)} lines", flush=True)

    assert cy.ask("OFFER 2 85") == "OK" and cy.notices == [], f"{cy.firm} heard {cy.notices}"
    assert ann.ask("ACCEPT 2 85") == "OK"
    assert cy.notice().startswith(f"* DEAL 1 SELL 400 85 {ann.firm} ")
    bob.socket.shutdown(socket.SHUT_RDWR)


with running([firm for flood in FLOODS for firm in firms_of(flood)]):
    everyone(FLOODS, check)
