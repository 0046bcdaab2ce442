#!/usr/bin/env python3
"""Runs the built server on real sockets: the largest trials, a full buffer, the longest backlog,
the most shared times, a live stream beside them, a large study, a kill and a shutdown. The test
runner sets PROGRAM and PORT."""
import os
import socket
import subprocess
import threading
import time
from concurrent.futures import ThreadPoolExecutor

PORT = int(os.environ["PORT"])
LAB = "the-token-of-the-lab"
VOLUNTEERS = [f"v{number:03}" for number in range(200)]
TRACKERS = {name: f"the-token-of-the-{name}" for name in ["booth", "annex", *VOLUNTEERS]}
MAX_WORDS = 2_000
MAX_SAMPLES = 600_000
udp = socket.socket(socket.AF_INET, socket.SOCK_DGRAM)


def start_server():
    server = subprocess.Popen(
        [os.environ["PROGRAM"], "--listen", f"127.0.0.1:{PORT}", "--udp", f"127.0.0.1:{PORT + 1}"],
        env={"TOKENS": f"lab:{LAB}", "TRACKERS": ",".join(map(":".join, TRACKERS.items()))},
        stdout=subprocess.PIPE,
    )
    assert server.stdout.readline().startswith(b"listening"), "the server didn't start"
    return server


class Client:
    def __init__(self):
        self.stream = socket.create_connection(("127.0.0.1", PORT), timeout=100).makefile("rw")
        self.ask(f"LOGIN {LAB}")

    def ask(self, request):
        """Returns the words of the reply after its OK."""
        self.stream.write(request + "\n")
        self.stream.flush()
        reply = self.stream.readline().split()
        assert reply[:1] == ["OK"], f"{request[:40]} gave {reply}"
        return reply[1:]

    def lines(self, request):
        return [self.stream.readline() for _ in range(int(self.ask(request)[0]))]

    def rows(self, request):
        return [line.split() for line in self.lines(request)]


def wait_for_status(client, session, count, latest=None, deadline=None):
    """Waits until the session holds `count` samples, and the last to arrive has the time `latest`
    if that's given. Waiting for each datagram like this means that the system drops none."""
    deadline = deadline or time.monotonic() + 20
    while True:
        status = client.ask(f"STATUS {session}")
        if status[0] == str(count) and (latest is None or status[1] == str(latest)):
            return
        assert time.monotonic() < deadline, f"STATUS {session} gave {status}, not {count} {latest}"


def send_samples(tracker, lines, session=None):
    heading = f"{TRACKERS[tracker]} {session}" if session else TRACKERS[tracker]
    udp.sendto("\n".join([heading, *lines]).encode(), ("127.0.0.1", PORT + 1))


def middle_of(word, per_line):
    return 50 + 50 * (word % per_line), 50 + 40 * (word // per_line)


def add_text(client, name, word_count, per_line):
    """Returns the middle of each word."""
    middles = [middle_of(word, per_line) for word in range(word_count)]
    boxes = [f"{x - 20} {y - 10} {x + 20} {y + 10} word" for x, y in middles]
    client.ask("\n".join([f"TEXT {name} {word_count}", *boxes]))
    return middles


def run_largest_trial(client, name, per_line, rate, word_at, drift_at=lambda i: 0):
    """`word_at` gives the word that each sample is on, or None for no eye, and `drift_at` how much
    too low it's reported. Returns the verdict."""
    middles = add_text(client, name, MAX_WORDS, per_line)
    client.ask(f"OPEN {name} booth {rate}")
    client.ask(f"BEGIN {name} {name} 0")

    def sample(i):
        if word_at(i) is None:
            return f"{i * 1000 / rate:.3f} . ."
        x, y = middles[word_at(i)]
        return f"{i * 1000 / rate:.3f} {x} {y + drift_at(i)}"

    for first in range(0, MAX_SAMPLES, 2_000):
        send_samples("booth", map(sample, range(first, first + 2_000)))
        wait_for_status(client, name, first + 2_000)

    began = time.monotonic()
    _, verdict, _ = client.ask(f"END {name} {(MAX_SAMPLES - 1) * 1000 / rate:.3f}")
    print(f"{name}: ended in {time.monotonic() - began:.1f} s")
    return verdict


def check_largest_trials(client):
    assert run_largest_trial(client, "steady", 40, 1_000, lambda i: i // 300) == "usable"
    words = client.rows("WORDS steady 1")
    assert all(row[1:6] == ["fixated", "300", "300", "1", "0"] for row in words[:-1])

    # The drift starts over a line off, grows and slants, and each look lands a little high or low.
    def drift_at(i):
        return 50 + i // 3_000 + i // 300 % 40 // 2 + [0, 9, -9, 4, -6, 0, 7][i // 300 % 7]

    verdict = run_largest_trial(client, "drifting", 40, 1_000, lambda i: i // 300, drift_at)
    assert verdict == "usable" and client.rows("WORDS drifting 1") == words

    # The most gaps that a trial can have.
    verdict = run_largest_trial(client, "flicker", 40, 1_000, lambda i: None if i % 2 else i // 300)
    assert verdict == "lost"
    assert len(client.rows("GAPS flicker 1")) == MAX_SAMPLES // 2 - 1

    # As many flickers, and nearly every word has to be checked against them all.
    verdict = run_largest_trial(client, "stare", 40, 1_000, lambda i: None if i % 2 else 0)
    assert verdict == "lost"
    assert {row[1] for row in client.rows("WORDS stare 1")[1:]} == {"unreached"}

    # The most looks, on the most lines.
    assert run_largest_trial(client, "restless", 1, 30, lambda i: i // 2 % MAX_WORDS) == "usable"
    assert len(client.rows("LOOKS restless 1")) == MAX_SAMPLES // 2 - 1
    return words


def check_full_buffer(client):
    """A full buffer gets a late datagram in its middle, a repeat, and then a restarted clock."""
    client.ask("OPEN full booth 1000")

    def deliver(first, x, count):
        send_samples("booth", (f"{t} {x} 50" for t in range(first, first + 1_000)))
        wait_for_status(client, "full", count, first + 999)

    middle = MAX_SAMPLES // 2
    on_time = [first for first in range(0, MAX_SAMPLES, 1_000) if first != middle]
    for index, first in enumerate(on_time):
        deliver(first, 100, 1_000 * (index + 1))

    began = time.monotonic()
    deliver(middle, 100, MAX_SAMPLES)
    deliver(0, 100, MAX_SAMPLES)
    deliver(5_000, 150, 1_000)
    print(f"full: took the three datagrams in {time.monotonic() - began:.2f} s")

    client.ask("BEGIN full steady 4000")
    client.ask("END full 5999")
    assert client.rows("LOOKS full 1") == [["5000", "5999", "150", "50", "1", "3"]]


def check_backlog(client):
    """A named session's middle third arrives late, between the datagrams of its last third."""
    client.ask("OPEN backlog booth 1000 named")
    client.ask("BEGIN backlog steady 0")
    third = MAX_SAMPLES // 3
    firsts = list(range(0, third, 2_000))
    firsts += [first + skip for first in firsts for skip in (2 * third, third)]

    began = time.monotonic()
    for index, first in enumerate(firsts):
        send_samples("booth", (f"{t} 100 50" for t in range(first, first + 2_000)), "backlog")
        wait_for_status(client, "backlog", 2_000 * (index + 1), first + 1_999, began + 30)

    print(f"backlog: took it in {time.monotonic() - began:.1f} s")
    assert client.ask(f"END backlog {MAX_SAMPLES - 1}") == ["1", "usable", "100"]


def check_shared_times(client):
    """A named session is filled with two samples for each time, and then gets them all again."""
    client.ask("OPEN shared booth 1000 named")
    client.ask("BEGIN shared steady 0")
    firsts = range(0, MAX_SAMPLES, 1_000)

    def send_pairs(first):
        pairs = (f"{t} {x} 50" for t in range(first, first + 1_000) for x in (100, 101))
        send_samples("booth", pairs, "shared")

    began = time.monotonic()
    for first in firsts:
        send_pairs(first)
        wait_for_status(client, "shared", first + 1_000, first + 999, began + 60)

    # A repeat doesn't show in STATUS, so each is followed by another sample for the newest times.
    for index, first in enumerate(reversed(firsts)):
        send_pairs(first)
        latest = MAX_SAMPLES - 2 + index % 2
        send_samples("booth", [f"{latest} {200 + index} 50"], "shared")
        wait_for_status(client, "shared", MAX_SAMPLES, latest, began + 60)

    print(f"shared: took them twice in {time.monotonic() - began:.1f} s")
    assert client.ask(f"END shared {MAX_SAMPLES - 1}") == ["1", "usable", "100"]


def stream_until(stop, sent):
    """Sends a datagram every 20 ms, as a second tracker would."""
    while not stop.wait(0.02):
        send_samples("annex", [f"{len(sent) * 20} 100 100"])
        sent.append(1)


def define_regions(client, study, text, condition, count, size):
    lines = [f"{i * size + 1} {(i + 1) * size} r{i}" for i in range(count)]
    client.ask("\n".join([f"REGIONS {study} {text} {text} {condition} {count}", *lines]))


def read_beside_trial(client, name, requests):
    """Makes the requests at once, while a tracker sends four datagrams a millisecond. Returns their
    rows, if none of its samples was lost."""
    client.ask(f"OPEN {name} annex 4000 named")
    client.ask(f"BEGIN {name} steady 0")
    with ThreadPoolExecutor(len(requests)) as pool:
        replies = [pool.submit(Client().lines, request) for request in requests]
        began, count = time.monotonic(), 0
        while count < 100 or not all(reply.done() for reply in replies):
            send_samples("annex", [f"{count / 4} 50 50"], name)
            count += 1
            if count % 4 == 0:
                time.sleep(0.001)

    print(f"{name}: read in {time.monotonic() - began:.1f} s, beside {count} datagrams")
    assert client.ask(f"END {name} {(count - 1) / 4}") == ["1", "usable", "100"], "samples were lost"
    return [[line.split() for line in reply.result()] for reply in replies]


def check_large_study(client):
    """200 volunteers read 100 texts of 8 regions. Each look is 100 ms, and each trial has one
    regression, from the fourth region to the third."""
    path = [*range(8), 5, *range(6, 16), 15]
    for item in range(100):
        middles = add_text(client, f"t{item}", 16, 16)
        define_regions(client, "large", f"t{item}", "ab"[item % 2], 8, 2)

    samples = ["{} {} {}".format(20 * i, *middles[path[i // 5 % 20]]) for i in range(10_001)]
    for name in VOLUNTEERS:
        client.ask(f"OPEN {name} {name} 50 named")
        for first in range(0, len(samples), 3_500):
            send_samples(name, samples[first : first + 3_500], name)
        wait_for_status(client, name, len(samples))

    def run_trials(name, own_client):
        for item in range(100):
            own_client.ask(f"BEGIN {name} t{item} {2_000 * item}")
            own_client.ask(f"END {name} {2_000 * (item + 1)}")

    with ThreadPoolExecutor(len(VOLUNTEERS)) as pool:
        list(pool.map(run_trials, VOLUNTEERS, [Client() for _ in VOLUNTEERS]))

    replies = read_beside_trial(client, "large", ["TABLE large", "MEANS large"] * 2)
    table, means = replies[:2]
    assert replies[2:] == [table, means]
    assert len(table) == 160_000 and len(means) == 16
    assert " ".join(table[-5]) == "v199 100 t99 b usable r3 fixated 200 500 clear 1 400 1"
    assert " ".join(means[3]) == "a r3 10000 0 200 10000 500 10000"
    return means


def check_largest_regions(client, words):
    """Each word of the largest trials is a region."""
    for text in ["steady", "flicker", "restless"]:
        define_regions(client, "largest", text, "c", MAX_WORDS, 1)

    [table] = read_beside_trial(client, "largest", ["TABLE largest"])
    regions = [row[6:8] + row[11:] for row in table if row[0] == "steady"]
    assert regions == [row[1:4] + row[5:6] for row in words]


server = start_server()
stop, sent = threading.Event(), []
try:
    client = Client()
    client.ask("OPEN beside annex 50")
    streamer = threading.Thread(target=stream_until, args=(stop, sent))
    streamer.start()
    words = check_largest_trials(client)
    check_full_buffer(client)
    check_backlog(client)
    check_shared_times(client)
    stop.set()
    streamer.join()
    time.sleep(0.5)
    assert int(client.ask("STATUS beside")[0]) == len(sent), "the other tracker lost samples"
    means = check_large_study(client)
    check_largest_regions(client, words)

    server.kill()
    server.wait()
    server = start_server()
    client = Client()
    assert client.rows("WORDS steady 1") == words
    assert client.rows("MEANS large") == means
    unusable = [" ".join(row) for row in client.rows("UNUSABLE")]
    assert unusable == ["flicker 1 lost 50", "full 1 lost 49", "stare 1 lost 50"]

    server.terminate()
    assert server.wait(20) == 0, "the server didn't stop cleanly"
finally:
    stop.set()
    server.kill()
