#!/usr/bin/env python3
"""Runs the built server on the largest shipment that its limits allow, and kills it on the way.

The test runner sets PROGRAM and PORT.
"""
import concurrent.futures
import datetime
import os
import secrets
import socket
import subprocess
import time

PORT = int(os.environ["PORT"])
TOKEN = secrets.token_hex(16)
TODAY = datetime.date(2027, 1, 4)
FIELDS = [f"field-{number:026}" for number in range(1000)]
MONDAYS = [TODAY - datetime.timedelta(weeks=age) for age in range(52, 0, -1)]
COLORS = ["red", "blue", "white", "green"]
GROUPS = len(FIELDS) * len(MONDAYS)
TAGGED = 1000 * GROUPS


def start_server(today=TODAY):
    command = [os.environ["PROGRAM"], "--listen", f"127.0.0.1:{PORT}"]
    command += ["--managers", "ana", "--data", "practice", "--today", str(today)]
    server = subprocess.Popen(
        command, env=os.environ | {"TOKENS": f"ana:{TOKEN}"}, stdout=subprocess.PIPE
    )
    assert server.stdout.readline().startswith(b"listening")
    return server


class Client:
    def __init__(self):
        self.socket = socket.create_connection(("127.0.0.1", PORT), timeout=60)
        self.lines = self.socket.makefile()
        self.send(f"LOGIN {TOKEN}")

    def send(self, request, expected="OK"):
        self.socket.sendall(f"{request}\n".encode())
        reply = self.lines.readline().strip()
        assert reply.startswith(expected), f"{request} gave {reply}"
        return reply

    def timed(self, request, expected="OK"):
        started = time.monotonic()
        self.send(request, expected)
        print(f"{time.monotonic() - started:.3f} s: {request[:60]}")

    def rows(self, query):
        self.timed(f"OPEN c {query}")
        rows = []
        while count := int(self.send("FETCH c 10000").split()[1].removeprefix("rows=")):
            rows += [self.lines.readline().split() for _ in range(count)]
        self.send("CLOSE c")
        return rows


def week_of(monday):
    return monday.strftime("%G-W%V")


def load_fields(fields):
    clerk = Client()
    for field in fields:
        clerk.send(f"FIELD {field} 1")
        for index, monday in enumerate(MONDAYS):
            clerk.send(f"TAG {field} {week_of(monday)} {COLORS[index % 4]} 1000")


server = start_server()
try:
    manager = Client()
    manager.send(f"RIBBONS {week_of(MONDAYS[0])} {' '.join(COLORS)}")
    manager.send("MATURITY 14 1 26")
    manager.send("LIMITS 365:365")
    with concurrent.futures.ThreadPoolExecutor(50) as clerks:
        list(clerks.map(load_fields, [FIELDS[first::50] for first in range(50)]))

    assert len(manager.rows("BUNCHES")) == GROUPS
    manager.timed(f"DRAFT ship {TODAY} {TAGGED} 365", f"OK max_age=365 orders={GROUPS} ")
    orders = manager.rows("ORDERS")
    assert sum(int(order[5]) for order in orders) == TAGGED
    assert manager.rows("OUTLOOK 52")[0][1:3] == [f"{TAGGED}.00", "0.00"]
    manager.timed("COMMIT ship")
    manager.timed("CANCEL ship")
    manager.send(f"DRAFT ship {TODAY} {TAGGED} 365")
    manager.send("COMMIT ship")

    # Keep every order, then free all but one bunch, and then add them all back.
    for size, totals, reasons in [
        (TAGGED, f"kept={TAGGED} added=0 freed=0", []),
        (1, f"kept=1 added=0 freed={TAGGED - 1}", ["surplus"] * GROUPS),
        (TAGGED, f"kept=1 added={TAGGED - 1} freed=0", ["added"] * GROUPS),
    ]:
        assert manager.send(f"AMEND ship {TODAY} {size} 365").endswith(totals)
        assert [change[-1] for change in manager.rows("CHANGES")] == reasons
        assert manager.rows("OUTLOOK 52")[0][2] == f"{TAGGED - size}.00"
        manager.timed("COMMIT ship")

    server.kill()
    server.wait()
    server = start_server()
    manager = Client()
    assert manager.rows("ORDERS ship") == orders
    manager.timed("LIMITS 365:364")
    loss = f"LOSS {FIELDS[0]} {week_of(MONDAYS[0])} red 1 ship slip={'s' * 32}"
    manager.timed(loss)

    # The last field has 13 weeks of green, until all but the youngest are lost.
    for shipment in ["", " ship"]:
        manager.timed(f"LOSS {FIELDS[-1]} green 1{shipment}", "ERR ambiguous")
    for monday in MONDAYS[3:-1:4]:
        manager.send(f"LOSS {FIELDS[-1]} {week_of(monday)} green 1000 ship")
    color_loss = f"LOSS {FIELDS[-1]} green 1 ship slip=by-color"
    manager.timed(color_loss, f"OK week={week_of(MONDAYS[-1])}")
    lost = 1 + 12 * 1000 + 1

    # The first order is emptied, and is put back after the restart.
    first_group = f"{FIELDS[0]} {week_of(MONDAYS[0])} red"
    manager.timed(f"LOSS {first_group} 999 ship")

    # A day later, the oldest week is over the limit, and the youngest has 96 degree-days.
    server.kill()
    server.wait()
    server = start_server(TODAY + datetime.timedelta(days=1))
    manager = Client()
    manager.timed(loss, "OK repeated=yes")
    manager.timed(color_loss, "OK repeated=yes")
    manager.timed(f"FOUND {first_group} 1001 ship", "ERR too_few")
    manager.timed(f"FOUND {first_group} 999 ship slip=found")
    manager.send("MATURITY 14 97 26")
    warnings = [order[-1] for order in manager.rows("ORDERS ship")]
    assert warnings == ["too_old"] * 1000 + ["none"] * (50_000 - 12) + ["immature"] * 1000
    assert manager.rows("SHIPMENTS")[0][-3:] == [str(TODAY), "999999", "999999"]

    # Nothing is mature now, so an amendment has no orders, and counts from the second oldest week.
    manager.send("MATURITY 14 50000 26")
    empty = f"OK max_age=364 orders=0 bunches=0 boxes=0.00 short=1.00 unread_days={7 * 51 + 1} "
    manager.timed(f"AMEND ship {TODAY + datetime.timedelta(days=1)} 1 365", empty)

    manager.timed(f"HARVEST ship {TODAY} {TAGGED}", "ERR wrong_count")
    manager.timed(f"HARVEST ship {TODAY} {TAGGED - lost}")
    fates = f"standing=0 assigned=0 harvested={TAGGED - lost} lost={lost}"
    manager.timed("COUNT", f"OK groups={GROUPS} tagged={TAGGED} {fates}")
    assert len(manager.rows("HISTORY")) == GROUPS

    # The last field has one week of red on the plants, and 13 that were just cut.
    manager.send(f"TAG {FIELDS[-1]} {week_of(TODAY)} red 1")
    weeks = " or ".join(week_of(monday) for monday in MONDAYS[::4] + [TODAY])
    manager.timed(f"LOSS {FIELDS[-1]} red 1", f"ERR ambiguous give the week, which could be {weeks}")

    server.terminate()
    assert server.wait(30) == 0
finally:
    server.kill()
