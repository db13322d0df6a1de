#!/usr/bin/env python3
"""Takes the built program, $PROGRAM, through each screen with large and awkward inputs."""
import fcntl
import os
import pty
import re
import select
import struct
import subprocess
import termios
import time

HEADER = "request,id,parent,service,operation,machine,start_us,duration_us\n"
ESCAPE_SEQUENCE = re.compile(rb"\x1b\[[0-9;?>]*[a-zA-Z]")
END, LEFT, REDRAW = "\x1b[F", "\x1b[D", "\x0c"
HOME, DOWN = "\x1b[H", "\x1b[B"
WANDER = (DOWN + HOME) * 10  # These leave the first row selected.
PATIENCE_SECONDS = 120


def busy_site():
    """A million calls: 20,000 requests that each call 49 services, seven at a time."""
    for request in range(20_000):
        start = request * 1_000_000
        yield f"r{request},top,,web,/page{request % 5},web-1,{start},{71_000 + request}"
        for call in range(49):
            service = f"s{call}" if call != request % 100 else "rare"
            skew = 5_000_000 if call == 6 else 0
            began = start + call // 7 * 10_000 + 100 + skew
            yield f"r{request},c{call},top,{service},get,m{call},{began},{9000 + call % 7 * 100}"


def deep_chain():
    """Each call is on a machine of its own, whose clock is further ahead than the last."""
    for depth in range(100_000):
        parent = f"c{depth - 1}" if depth else ""
        yield f"r,c{depth},{parent},s,op,m{depth},{depth * 10**9},{1_000_000 - 2 * depth}"


def wide_request():
    """One call makes 100,000 different ones in turn, beside 100,000 whose parents are missing."""
    yield "r,top,,web,/wide,web-1,0,1000000"
    for call in range(100_000):
        yield f"r,c{call},top,s{call},op,web-1,{call * 10},9"
        yield f"r,o{call},lost{call},o{call},op,web-1,{call * 10},9"


def crowded_request():
    """One call makes 100,000 in turn, and after each, one to a machine whose clock is ahead."""
    yield "r,top,,web,/crowded,web-1,0,1000004"
    for call in range(100_000):
        yield f"r,a{call},top,catalog,get,catalog-1,{call * 10},5"
        yield f"r,b{call},top,pricing,get,pricing-1,{call * 10 + 5_000_005},5"


def many_bad_clocks():
    """One call makes 100,000, each to a machine of its own, and every other clock is ahead."""
    yield "r,top,,web,/many,web-1,0,1000000"
    for call in range(100_000):
        yield f"r,c{call},top,s,op,m{call},{call * 10 + call % 2 * 5_000_000},9"


def outage():
    """In 100,000 requests, catalog's clock is ahead, and the page gives up on pricing."""
    for request in range(100_000):
        yield f"r{request},top,,web,/p,web-1,0,100000"
        yield f"r{request},a,top,catalog,get,catalog-1,5001000,{50_000 - request % 2 * 4000}"
        yield f"r{request},b,top,pricing,get,pricing-1,60000,80000"


def drifting_clock():
    """In 100,000 requests, pricing calls a cache beside it. In 3,000, their clock is ahead."""
    for request in range(100_000):
        skew = 5_000_000 if request % 100 < 3 else 0
        yield f"r{request},top,,web,/p,web-1,0,100000"
        yield f"r{request},a,top,pricing,get,pricing-1,{30_000 + skew},40000"
        yield f"r{request},b,a,cache,get,pricing-1,{31_000 + skew},10000"


def many_names():
    """A million calls for one page, each with an operation of its own or a machine of its own."""
    for request in range(20_000):
        yield f"r{request},top,,web,/p,web-1,0,{71_000 + request}"
        for call in range(49):
            name = (request * 49 + call) * 7919 % 1_000_003
            called = f"cache,get,pod-{name}" if call < 9 else f"db,get {name},db-1"
            yield f"r{request},c{call},top,{called},{call * 1000},900"


def many_pages():
    """Each of 200,000 requests is for a page of its own, whose name is slow to measure."""
    for request in range(200_000):
        yield f"r{request},top,,web,/商品/{request:06}/レビュー,web-1,0,1000"


def long_loop():
    """One request makes a million calls in turn, so its own time is in a million pieces."""
    yield "fast,top,,web,/p,web-1,0,5"
    yield "slow,top,,web,/p,web-1,0,10000000"
    for call in range(1_000_000):
        yield f"slow,c{call},top,db,select,db-1,{call * 10},6"


def wait_for(keyboard, text):
    """Spaces are ignored, since the program may skip over them by moving the cursor."""
    wanted, output = text.replace(" ", "").encode(), b""
    while wanted not in ESCAPE_SEQUENCE.sub(b"", output).replace(b" ", b""):
        ready, _, _ = select.select([keyboard], [], [], PATIENCE_SECONDS)
        assert ready, f"it didn't show {text!r}, but {output[-3000:]!r}"
        output += os.read(keyboard, 65536)


def time_keys(keyboard, keys, text):
    began = time.monotonic()
    if keys:
        os.write(keyboard, (keys + REDRAW).encode())
    wait_for(keyboard, text)
    return time.monotonic() - began


def explore(rows, steps):
    """Returns how many seconds each step took."""
    with open("calls.csv", "w", encoding="utf-8") as file:
        file.write(HEADER)
        file.writelines(row + "\n" for row in rows())

    keyboard, terminal = pty.openpty()
    fcntl.ioctl(terminal, termios.TIOCSWINSZ, struct.pack("4H", 30, 120, 0, 0))
    command = [os.environ["PROGRAM"], "calls.csv"]
    program = subprocess.Popen(command, stdin=terminal, stdout=terminal, stderr=terminal)
    os.close(terminal)
    seconds = []
    try:
        for keys, text in steps:
            seconds.append(time_keys(keyboard, keys, text))
            print(f"{rows.__name__}: {text!r} took {seconds[-1]:.2f} s")

        os.write(keyboard, b"q")
        try:
            while os.read(keyboard, 65536):
                pass
        except OSError:
            pass  # This is how Linux says that the program has closed the terminal.
        assert program.wait() == 0
    finally:
        program.kill()
        os.remove("calls.csv")

    return seconds


# She wanders on every screen and in both dialogs, where no key should have to go through the calls.
load, *steps = explore(busy_site, [
    ("", "1,000,000 calls in 20,000 requests"),
    (WANDER + "c", "Corrected 1 of 50 clocks"),
    (WANDER + LEFT + "\r", "100% of the answer"),
    (WANDER + "r", "requests for /page"),
    (WANDER + "\r", "critical path"),
    (WANDER + LEFT * 3 + "ss", "2,000 requests"),
    ("w", "400 chosen, average 90.0 ms · 3,600 faster, average 80.0 ms · gap 10.0 ms"),
    (WANDER + "b", "2,000 fastest half, average 76.0 ms · gap 14.0 ms"),
    (WANDER + "b", "3,600 faster, average 80.0 ms · gap 10.0 ms"),
    (WANDER + "a", "path only"),
    (WANDER + "\r", "web-1"),
    (WANDER + "r", "400 chosen requests with web /page"),
    (WANDER + "\r", "critical path"),
    (LEFT * 4, "Waited most for"),
    ("d" + WANDER + "71ms-72ms\r", "1,001 requests"),
    ("p" + WANDER + DOWN + "\r", "201 requests"),
])
assert max(steps) < load, "a few keys took longer than loading"

load, *steps = explore(many_names, [
    ("", "1,000,000 calls in 20,000 requests"),
    ("s", "10,000 requests"),
    ("w", "10,000 chosen, average 86.0 ms · 10,000 faster, average 76.0 ms · gap 10.0 ms"),
    (WANDER + "r", "10,000 chosen requests with web /p"),
    (LEFT + END, "0 calls in the chosen requests, and 1 in the faster ones"),
    ("b", "0 calls in the chosen requests, and 1 in the fastest half"),
    ("b", "0 calls in the chosen requests, and 1 in the faster ones"),
    (LEFT + "d\r", "any duration · 20,000 requests"),
    ("w", "20,000 chosen, average 81.0 ms · none faster · no gap"),
    (DOWN + "\r", "cache get on pod-0: 1 call"),
])
assert max(steps) < load, "a comparison took longer than loading"

load, *steps = explore(long_loop, [
    ("", "1,000,002 calls in 2 requests"),
    ("sw", "db select 6.00 s 0 µs +6.00 s 1000000.00 vs 0.00"),
    ("b", "1 fastest half, average 5 µs"),
    ("r", "slow 10.00 s 6.00 s"),
    ("\r", "db select (c0) on db-1"),
])
assert max(steps) < load, "a comparison or its timeline took longer than loading"

load, *steps = explore(many_pages, [
    ("", "200,000 calls in 200,000 requests"),
    ("p", "Which page?"),
    (WANDER * 2 + END, "/199999/"),
    ("\r", "any duration · 1 request"),
])
assert max(steps) < load, "moving among the pages took longer than loading"

explore(deep_chain, [
    ("", "100,000 calls in 1 request"),
    ("c", "Corrected 99,999 of 100,000 clocks"),
    (LEFT + "\r\r\r", "s op › s op › s op"),
    ("r\r" + END, "99999: s op"),
])
explore(wide_request, [
    ("", "200,001 calls in 1 request"),
    (WANDER + "v", "escape back"),
    (END, "s99998 s99999 web"),
    (LEFT + "\r", "(own time) 100.0 ms 10%"),
    (END, "(parent missing)"),
    ("r\r" + END, "There's no record of its parent, lost99999"),
])
explore(crowded_request, [
    ("", "200,001 calls in 1 request"),
    ("\r", "catalog get 500.0 ms"),
])
explore(many_bad_clocks, [
    ("", "100,001 calls in 1 request"),
    ("c", "Corrected 50,000 of 100,001 clocks"),
])
explore(outage, [
    ("", "300,000 calls in 100,000 requests"),
    ("c", "Corrected 1 of 3 clocks"),
    (LEFT + "\r", "catalog get 48.0 ms"),
])
explore(drifting_clock, [
    ("", "300,000 calls in 100,000 requests"),
    ("c", "Corrected 0 of 2 clocks, and moved 6,000 calls apart"),
])
