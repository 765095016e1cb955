#!/usr/bin/env python3
"""With a certificate, the built relay speaks TLS and nothing else."""
import socket
import ssl
import subprocess

from relay import PORT, Dealer, running, token_of

subprocess.run(
    "openssl req -x509 -newkey ec -pkeyopt ec_paramgen_curve:P-256 -nodes -days 1 -subj /CN=localhost"
    " -addext subjectAltName=DNS:localhost -keyout key.pem -out cert.pem".split(),
    check=True,
    capture_output=True,
)
tls = ssl.create_default_context(cafile="cert.pem")

with running(["ann", "bob"], "--cert", "cert.pem", "--key", "key.pem"):
    ann, bob = Dealer("ann", tls), Dealer("bob", tls)
    assert ann.ask("LIMIT bob 5") == bob.ask("LIMIT ann 5") == "OK"
    assert ann.ask("BUY 5") == bob.ask("SELL 5") == "OK 1"
    assert ann.notice() == "* TALK 2 BUY 5 FOR 1"

    plain = socket.create_connection(("127.0.0.1", PORT), timeout=20)
    plain.sendall(f"LOGIN {token_of('ann')}\n".encode())
    try:
        assert not plain.recv(100).startswith(b"OK")
    except ConnectionResetError:
        pass  # A reset is a refusal too.
    assert ann.ask("OFFER 2 85") == "OK"
