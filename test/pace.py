#!/usr/bin/env python3
"""What the built relay does with waiting requests as a call ends."""
import contextlib
import socket
import threading
import time

from relay import Dealer, running


def flood(dealer):
    with contextlib.suppress(OSError):
        dealer.send(["DEALS"] * 5_000_000)


with running(["ann", "bob"]) as server:
    # A caller that has finished sending is still answered.
    ann = Dealer("ann")
    ann.send(["DEALS"] * 240)
    ann.socket.shutdown(socket.SHUT_WR)
    assert ann.lines.read() == "OK 0\n" * 240

    # A shutdown doesn't wait for a backlog, even one that fills the network's buffers.
    bob = Dealer("bob")
    threading.Thread(target=flood, args=[bob], daemon=True).start()
    assert [bob.read() for _ in range(220)] == ["OK 0"] * 220
    began = time.monotonic()
    server.terminate()
    while (line := bob.read()) == "OK 0":
        pass
    assert line == "* BYE closing", line
    assert server.wait(20) == 0
    print(f"the shutdown took {time.monotonic() - began:.2f} s")
    assert time.monotonic() - began < 2
