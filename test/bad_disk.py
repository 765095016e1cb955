#!/usr/bin/env python3
"""Calls that end while the built relay's disk is failing leave no offer standing.

strace makes the disk fail. Eight buyers each put their seller on hold during the trouble, and the
sellers accept their offers as it ends, or two seconds later.
"""
import contextlib
import os
import shutil
import subprocess
import sys
import time

from relay import Dealer, everyone, open_line, running

BUYERS = [f"buyer-{i}" for i in range(8)]
SELLERS = [f"seller-{i}" for i in range(8)]
FAULTS = [("fdatasync,fsync", "EIO"), ("pwrite64,fallocate", "ENOSPC")]


def skip(reason):
    with open(os.environ["SKIP_FILE"], "w") as file:
        file.write(reason)
    sys.exit(0)


@contextlib.contextmanager
def failing(server, calls, error):
    command = f"strace -f -o /dev/null -p {server.pid} -e trace={calls} -e inject={calls}:error={error}"
    with subprocess.Popen(command.split(), stderr=subprocess.PIPE, text=True) as strace:
        try:
            if "attached" not in strace.stderr.readline():
                skip("strace can't attach to the relay")
            time.sleep(0.5)
            yield
        finally:
            strace.terminate()


def leave_an_offer(buyer, seller):
    open_line(buyer, seller, 1000)
    assert buyer.ask("BUY 400") == seller.ask("SELL 400") == "OK 1"
    assert buyer.ask("OFFER 2 85") == "OK"
    assert [seller.notice(), seller.notice()] == ["* TALK 2 SELL 400 FOR 1", "* OFFER 2 85"]


def accept_too_late(seller):
    """The trouble may have ended the seller's own call too, as it was being told of the ending."""
    seller.send(["ACCEPT 2 85"])
    first = seller.read()
    if first != "* BYE down":
        assert first == "* ENDED 2", f"{seller.firm} heard {first}"
        assert seller.read() == "ERR no_talk"


def check(calls, error, delay):
    with running(BUYERS + SELLERS, "--data", f"data-{error}-{delay}") as server:
        buyers, sellers = list(map(Dealer, BUYERS)), list(map(Dealer, SELLERS))
        for buyer, seller in zip(buyers, sellers):
            leave_an_offer(buyer, seller)

        with failing(server, calls, error):
            for buyer, seller in zip(buyers, sellers):
                buyer.send([f"HOLD {seller.firm} ON"])
                time.sleep(0.05)
            assert [buyer.read() for buyer in buyers] == ["* BYE down"] * len(buyers)
            time.sleep(1)

        time.sleep(delay)
        everyone(sellers, accept_too_late)
        assert all(Dealer(firm).listing("DEALS") == [] for firm in BUYERS)


if not shutil.which("strace"):
    skip("strace isn't installed")
for calls, error in FAULTS:
    for delay in [0, 2]:
        check(calls, error, delay)
