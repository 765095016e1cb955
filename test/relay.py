"""What the scripts in this folder share: starting the built relay, dialing in, and timing it."""
import contextlib
import os
import socket
import subprocess
from concurrent.futures import ThreadPoolExecutor

PORT = int(os.environ["PORT"])
UNPACED = ("--pace", "1000000")  # For measuring the relay's work, and not its waiting.


def token_of(firm):
    return f"the-secret-token-of-{firm}"


@contextlib.contextmanager
def running(firms, *flags):
    """Runs the relay for these firms, and checks that it shuts down cleanly."""
    tokens = ",".join(f"{firm}:{token_of(firm)}" for firm in firms)
    server = subprocess.Popen(
        [os.environ["PROGRAM"], "--listen", f"127.0.0.1:{PORT}", *flags],
        env={**os.environ, "TOKENS": tokens},
        stdout=subprocess.PIPE,
    )
    try:
        assert server.stdout.readline().startswith(b"listening"), "the relay didn't start"
        yield server
        server.terminate()
        assert server.wait(20) == 0, "the relay didn't stop cleanly"
    finally:
        server.kill()
        server.wait()


def processor_time(server):
    with open(f"/proc/{server.pid}/stat") as stat:
        return sum(map(int, stat.read().rsplit(")", 1)[1].split()[11:13]))


def cost(server, action):
    """The relay's processor time while the action runs, in ticks. Part of a tick counts as one."""
    before = processor_time(server)
    action()
    return max(1, processor_time(server) - before)


def everyone(dealers, action):
    with ThreadPoolExecutor(len(dealers)) as pool:
        list(pool.map(action, dealers))


def run_all(dealer, requests):
    dealer.send(requests)
    for request in requests:
        assert dealer.reply().startswith("OK"), request


def limit_requests(firm, firms, limit_on):
    """The requests that give a firm a limit of `limit_on(other)` on each of the others."""
    return [f"LIMIT {other} {limit_on(other)}" for other in firms if other != firm]


def set_limits(dealer, firms, limit_on):
    run_all(dealer, limit_requests(dealer.firm, firms, limit_on))


def open_line(a, b, grams):
    """Each of the two dealers sets this limit on the other."""
    assert a.ask(f"LIMIT {b.firm} {grams}") == b.ask(f"LIMIT {a.firm} {grams}") == "OK"


class Dealer:
    def __init__(self, firm, tls=None):
        self.firm = firm
        self.socket = socket.create_connection(("127.0.0.1", PORT), timeout=60)
        if tls:
            self.socket = tls.wrap_socket(self.socket, server_hostname="localhost")
        self.notices = []
        self.lines = self.socket.makefile("r")
        assert self.ask(f"LOGIN {token_of(firm)}") == f"OK {firm}"

    def read(self):
        line = self.lines.readline()
        assert line, f"the relay hung up on {self.firm}"
        return line.rstrip("\n")

    def reply(self):
        """Returns the next reply, and keeps the notices that come before it."""
        while (line := self.read()).startswith("* "):
            self.notices.append(line)
        return line

    def notice(self):
        return self.notices.pop(0) if self.notices else self.read()

    def send(self, requests):
        self.socket.sendall("".join(f"{request}\n" for request in requests).encode())

    def ask(self, request):
        self.send([request])
        return self.reply()

    def listing(self, request):
        count = int(self.ask(request).split()[1])
        return [self.read() for _ in range(count)]

    def hang_up(self):
        self.lines.close()
        self.socket.close()
