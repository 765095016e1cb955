#!/usr/bin/env python3
"""With a certificate, the built relay speaks TLS and nothing else. A caller that has finished sending
is still answered only if it says so with close_notify.
"""
import contextlib
import socket
import ssl
import subprocess

from relay import PORT, Dealer, open_line, running, token_of

subprocess.run(
    "openssl req -x509 -newkey ec -pkeyopt ec_paramgen_curve:P-256 -nodes -days 1 -subj /CN=localhost"
    " -addext subjectAltName=DNS:localhost -keyout key.pem -out cert.pem".split(),
    check=True,
    capture_output=True,
)
SECURE = ("--cert", "cert.pem", "--key", "key.pem")
tls = ssl.create_default_context(cafile="cert.pem")

with running(["ann", "bob"], *SECURE):
    ann, bob = Dealer("ann", tls), Dealer("bob", tls)
    open_line(ann, bob, 5)
    assert ann.ask("BUY 5") == bob.ask("SELL 5") == "OK 1"
    assert ann.notice() == "* TALK 2 BUY 5 FOR 1"

    plain = socket.create_connection(("127.0.0.1", PORT), timeout=20)
    plain.sendall(f"LOGIN {token_of('ann')}\n".encode())
    try:
        assert not plain.recv(100).startswith(b"OK")
    except ConnectionResetError:
        pass  # A reset is a refusal too.
    assert ann.ask("OFFER 2 85") == "OK"


def send_and_stop(firm, requests, has_close_notify):
    """Signs in, sends the requests and shuts the sending side. Returns the replies that arrive."""
    incoming, outgoing = ssl.MemoryBIO(), ssl.MemoryBIO()
    session = tls.wrap_bio(incoming, outgoing, server_hostname="localhost")
    with socket.create_connection(("127.0.0.1", PORT), timeout=60) as line:

        def complete(step):
            while True:
                try:
                    return step()
                except ssl.SSLWantReadError:
                    if outgoing.pending:
                        line.sendall(outgoing.read())
                    if received := line.recv(65536):
                        incoming.write(received)
                    else:
                        incoming.write_eof()

        complete(session.do_handshake)
        session.write(f"LOGIN {token_of(firm)}\n".encode())
        assert complete(session.read) == f"OK {firm}\n".encode()

        session.write("".join(f"{request}\n" for request in requests).encode())
        if has_close_notify:
            with contextlib.suppress(ssl.SSLWantReadError):
                session.unwrap()
        line.sendall(outgoing.read())
        line.shutdown(socket.SHUT_WR)

        heard = b""
        with contextlib.suppress(ssl.SSLZeroReturnError, ssl.SSLEOFError, ConnectionResetError):
            while more := complete(session.read):
                heard += more
        return heard.decode().splitlines()


requests = ["LIMIT bob 5"] * 259 + ["HOLD bob ON"]

with running(["ann", "bob"], *SECURE):
    assert send_and_stop("ann", requests, has_close_notify=True) == ["OK"] * 260
    assert Dealer("ann", tls).listing("HOLDS") == ["bob"]

# Without close_notify it's a dropped line, which ends the call's talk and its waiting requests. At
# this pace, some have to wait however slow the machine is.
with running(["bob", "cy"], *SECURE, "--pace", "1"):
    bob = Dealer("bob", tls)
    assert bob.ask("LIMIT cy 5") == "OK" and bob.ask("SELL 5") == "OK 1"
    heard = send_and_stop("cy", ["LIMIT bob 5", "BUY 5"] + requests, has_close_notify=False)
    assert heard.count("OK") < 260, len(heard)
    assert [bob.notice(), bob.notice()] == ["* TALK 2 SELL 5 FOR 1", "* ENDED 2"]
    assert Dealer("cy", tls).listing("HOLDS") == []
