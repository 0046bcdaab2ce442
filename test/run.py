#!/usr/bin/env python3
"""Runs the built server on real sockets: the largest trials, a full buffer, the longest backlog, a
live stream beside them, a kill and a shutdown. The test runner sets PROGRAM and PORT."""
import os
import socket
import subprocess
import threading
import time

PORT = int(os.environ["PORT"])
LAB = "the-token-of-the-lab"
TRACKERS = {"booth": "the-token-of-the-booth", "annex": "the-token-of-the-annex"}
MAX_WORDS = 2_000
MAX_SAMPLES = 600_000
udp = socket.socket(socket.AF_INET, socket.SOCK_DGRAM)


def start_server():
    server = subprocess.Popen(
        [os.environ["PROGRAM"], "--listen", f"127.0.0.1:{PORT}", "--udp", f"127.0.0.1:{PORT + 1}"],
        env={"TOKENS": f"lab:{LAB}", "TRACKERS": ",".join(map(":".join, TRACKERS.items()))},
        stdout=subprocess.PIPE,
    )
    assert server.stdout.readline().startswith(b"listening"), "the server didn't start"
    return server


class Client:
    def __init__(self):
        self.stream = socket.create_connection(("127.0.0.1", PORT), timeout=100).makefile("rw")
        self.ask(f"LOGIN {LAB}")

    def ask(self, request):
        """Returns the words of the reply after its OK."""
        self.stream.write(request + "\n")
        self.stream.flush()
        reply = self.stream.readline().split()
        assert reply[:1] == ["OK"], f"{request[:40]} gave {reply}"
        return reply[1:]

    def rows(self, request):
        return [self.stream.readline().split() for _ in range(int(self.ask(request)[0]))]


def send_samples(tracker, lines, session=None):
    heading = f"{TRACKERS[tracker]} {session}" if session else TRACKERS[tracker]
    udp.sendto("\n".join([heading, *lines]).encode(), ("127.0.0.1", PORT + 1))


def middle_of(word, per_line):
    return 50 + 50 * (word % per_line), 50 + 40 * (word // per_line)


def run_largest_trial(client, name, per_line, rate, word_at):
    """`word_at` gives the word that each sample is on, or None for no eye. Returns the verdict."""
    middles = [middle_of(word, per_line) for word in range(MAX_WORDS)]
    boxes = [f"{x - 20} {y - 10} {x + 20} {y + 10} word" for x, y in middles]
    client.ask("\n".join([f"TEXT {name} {MAX_WORDS}", *boxes]))
    client.ask(f"OPEN {name} booth {rate}")
    client.ask(f"BEGIN {name} {name} 0")

    def sample(i):
        x, y = (".", ".") if word_at(i) is None else middles[word_at(i)]
        return f"{i * 1000 / rate:.3f} {x} {y}"

    # Each datagram waits for the last to be taken, so that the system drops none.
    for first in range(0, MAX_SAMPLES, 2_000):
        send_samples("booth", map(sample, range(first, first + 2_000)))
        deadline = time.monotonic() + 20
        while int(client.ask(f"STATUS {name}")[0]) < first + 2_000:
            assert time.monotonic() < deadline, "a datagram was lost"

    began = time.monotonic()
    _, verdict, _ = client.ask(f"END {name} {(MAX_SAMPLES - 1) * 1000 / rate:.3f}")
    print(f"{name}: ended in {time.monotonic() - began:.1f} s")
    return verdict


def check_largest_trials(client):
    assert run_largest_trial(client, "steady", 40, 1_000, lambda i: i // 300) == "usable"
    words = client.rows("WORDS steady 1")
    assert all(row[1:6] == ["fixated", "300", "300", "1", "0"] for row in words[:-1])

    # The most gaps that a trial can have.
    verdict = run_largest_trial(client, "flicker", 40, 1_000, lambda i: None if i % 2 else i // 300)
    assert verdict == "lost"
    assert len(client.rows("GAPS flicker 1")) == MAX_SAMPLES // 2 - 1

    # The most looks, on the most lines.
    assert run_largest_trial(client, "restless", 1, 30, lambda i: i // 2 % MAX_WORDS) == "usable"
    assert len(client.rows("LOOKS restless 1")) == MAX_SAMPLES // 2 - 1
    return words


def check_full_buffer(client):
    """A full buffer gets a late datagram in its middle, a repeat, and then a restarted clock."""
    client.ask("OPEN full booth 1000")

    def deliver(first, x, count):
        send_samples("booth", (f"{t} {x} 50" for t in range(first, first + 1_000)))
        deadline = time.monotonic() + 20
        while client.ask("STATUS full") != [str(count), str(first + 999)]:
            assert time.monotonic() < deadline, f"the datagram from {first} had the wrong effect"

    middle = MAX_SAMPLES // 2
    on_time = [first for first in range(0, MAX_SAMPLES, 1_000) if first != middle]
    for index, first in enumerate(on_time):
        deliver(first, 100, 1_000 * (index + 1))

    began = time.monotonic()
    deliver(middle, 100, MAX_SAMPLES)
    deliver(0, 100, MAX_SAMPLES)
    deliver(5_000, 150, 1_000)
    print(f"full: took the three datagrams in {time.monotonic() - began:.2f} s")

    client.ask("BEGIN full steady 4000")
    client.ask("END full 5999")
    assert client.rows("LOOKS full 1") == [["5000", "5999", "150", "50", "1", "3"]]


def check_backlog(client):
    """A named session's middle third arrives late, between the datagrams of its last third."""
    client.ask("OPEN backlog booth 1000 named")
    client.ask("BEGIN backlog steady 0")
    third = MAX_SAMPLES // 3
    firsts = list(range(0, third, 2_000))
    firsts += [first + skip for first in firsts for skip in (2 * third, third)]

    began = time.monotonic()
    for index, first in enumerate(firsts):
        send_samples("booth", (f"{t} 100 50" for t in range(first, first + 2_000)), "backlog")
        while client.ask("STATUS backlog") != [str(2_000 * (index + 1)), str(first + 1_999)]:
            assert time.monotonic() < began + 30, f"the datagram from {first} wasn't taken in time"

    print(f"backlog: took it in {time.monotonic() - began:.1f} s")
    assert client.ask(f"END backlog {MAX_SAMPLES - 1}") == ["1", "usable", "100"]


def stream_until(stop, sent):
    """Sends a datagram every 20 ms, as a second tracker would."""
    while not stop.wait(0.02):
        send_samples("annex", [f"{len(sent) * 20} 100 100"])
        sent.append(1)


server = start_server()
stop, sent = threading.Event(), []
try:
    client = Client()
    client.ask("OPEN beside annex 50")
    streamer = threading.Thread(target=stream_until, args=(stop, sent))
    streamer.start()
    words = check_largest_trials(client)
    check_full_buffer(client)
    check_backlog(client)
    stop.set()
    streamer.join()
    time.sleep(0.5)
    assert int(client.ask("STATUS beside")[0]) == len(sent), "the other tracker lost samples"

    server.kill()
    server.wait()
    server = start_server()
    client = Client()
    assert client.rows("WORDS steady 1") == words
    assert client.rows("UNUSABLE") == [["flicker", "1", "lost", "50"], ["full", "1", "lost", "49"]]

    server.terminate()
    assert server.wait(20) == 0, "the server didn't stop cleanly"
finally:
    stop.set()
    server.kill()
