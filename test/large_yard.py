#!/usr/bin/env python3
"""Runs a month of the longest lists through the built server, and checks the bill and its mail.

That's about as many sightings as a yard of 300 trailers has in two years.
"""
import itertools
import json
import os
import re
import string
import subprocess
import time
import urllib.request

TRAILERS, TURNOVER, PRICE = 7000, 700, 350
PASSWORD = "a-long-test-password"


class Person:
    cookie = ""

    def call(self, route, **arguments):
        headers = {"Content-Type": "application/json", "Cookie": self.cookie, "Origin": os.environ["URL"]}
        url = f"{os.environ['URL']}/_calls/{route}"
        request = urllib.request.Request(url, json.dumps(arguments).encode(), headers)
        with urllib.request.urlopen(request, timeout=60) as reply:
            self.cookie = reply.headers.get("Set-Cookie", self.cookie).split(";")[0]
            return json.load(reply)

    def timed(self, route, **arguments):
        start = time.monotonic()
        result = self.call(route, **arguments)
        print(f"{route}: {time.monotonic() - start:.2f} s")
        return result


def eventually(attempt):
    for _ in range(300):
        try:
            return attempt()
        except (OSError, IndexError):
            time.sleep(0.1)
    return attempt()


def sign_in(name):
    person = Person()
    person.call("account/sign_in", email=f"{name}@example.com", password=PASSWORD)
    return person


def logged(pattern):
    return re.findall(pattern, open("server.log").read())


def hire(manager, name, **position):
    link = r"/reset#([\w.-]+)"
    earlier = len(logged(link))
    manager.call("people/invite", name=name, email=f"{name}@example.com", position=position)
    Person().call("reset/set_password", code=eventually(lambda: logged(link)[earlier]), password=PASSWORD)
    return sign_in(name), manager.call("people/list")[-1]["id"]


def check_a_month():
    manager = eventually(lambda: sign_in("manager"))
    guard, guard_id = hire(manager, "gus", role="guard")
    manager.call("setup/set_opening_price", price=PRICE)
    nights = sorted(round["night"] for round in guard.call("rounds/mine"))[1:]

    # Nobody walks on the tenth night, and the sixth has a typo.
    typo = {"night": nights[5], "missing": "106000", "written": "106OOO"}
    for walk, night in enumerate(nights[:9] + nights[10:]):
        first = 100_000 + walk * TURNOVER
        numbers = "\n".join(map(str, range(first, first + TRAILERS)))
        if night == typo["night"]:
            numbers = numbers.replace(typo["missing"], typo["written"])
        guard.call("rounds/hand_in", night=night, change={"was": {}, "now": {"numbers": numbers}})
        manager.call("reviews/accept", seen=manager.call("reviews/one", night=night, guard_id=guard_id)["version"])

    assert [question["suspect"] for question in manager.timed("typos/questions")] == [typo]
    manager.timed("typos/decide", suspect=typo, verdict="merged")

    months = {night[:7] for night in nights}
    totals = [manager.timed("billing/overview", month=month)["total"] for month in months]
    witnessed, inferred = 29 * TRAILERS, TRAILERS - TURNOVER
    assert sum(total["tally"]["witnessed"] for total in totals) == witnessed
    assert sum(total["tally"]["inferred"] for total in totals) == inferred
    assert sum(float(total["amount"]) for total in totals) == (witnessed + inferred) * PRICE

    everyone = TRAILERS + 28 * TURNOVER
    listed = manager.timed("trailers/list")
    assert len(listed) == everyone
    assert manager.timed("to_do/counts")["unassigned"] == everyone
    assert manager.timed("yard/chart")["in_yard_count"] == TRAILERS
    review = manager.timed("reviews/one", night=nights[-1], guard_id=guard_id)
    assert len(review["comparison"]["gone"]) == TURNOVER

    # One carrier is given every trailer, and then owes all of it.
    carrier_id = manager.call("carriers/add", name="Norte")
    stays = [{"span": {"number": it["number"], "first": it["first_seen"], "last": it["last_seen"]}} for it in listed]
    for start in range(0, everyone, TRAILERS):
        manager.timed("trailers/assign", seen=stays[start:start + TRAILERS], carrier_id=carrier_id)
    assert totals == [manager.timed("billing/statement", carrier_id=carrier_id, month=month)["total"] for month in months]

    # On a month's last night or two, a guard can't reach an earlier month, so there's none to close.
    if len(months) > 1:
        check_closing(manager, sorted(months), carrier_id, stays)
    check_returning(manager, nights[-2:], carrier_id)


def check_returning(manager, nights, norte_id):
    """The most numbers that fit on a list are assigned on one night, which is then returned."""
    numbers = ["".join(it) for it in itertools.product(string.ascii_uppercase, repeat=3)][:12_500]
    lupe, lupe_id = hire(manager, "lupe", role="guard")
    for night in nights:
        lupe.call("rounds/hand_in", night=night, change={"was": {}, "now": {"numbers": "\n".join(numbers)}})
        manager.timed("reviews/accept", seen=manager.timed("reviews/one", night=night, guard_id=lupe_id)["version"])
        if night == nights[0]:
            stays = [{"span": {"number": number, "first": night, "last": night}} for number in numbers]
            manager.call("trailers/assign", seen=stays, carrier_id=norte_id)

    warning = manager.timed("reviews/return_warning", night=nights[0], guard_id=lupe_id)
    row = {"first": nights[1], "last": nights[1], "count": 1, "from": "Norte", "to": "No carrier"}
    assert warning["rows"] == [row | {"number": number} for number in numbers]
    seen = manager.call("reviews/one", night=nights[0], guard_id=lupe_id)["version"]
    manager.timed("reviews/send_back", seen=seen, warned=warning["fingerprint"], reason="Again.")
    assert manager.call("to_do/counts")["unassigned"] == len(numbers)


def check_closing(manager, months, norte_id, stays):
    first, following = months[:2]
    figures = manager.call("billing/overview", month=first)["figures"]
    assert manager.timed("closing/obstacles", month=first) == []
    hire(manager, "nora", role="carrier", carrier_id=norte_id)
    manager.timed("closing/close", seen=figures)
    closed = manager.timed("billing/statement", carrier_id=norte_id, month=first)
    assert eventually(lambda: logged(r"Amount due: MX\$([\d,.]+)")[0]) == f"{float(closed['due']):,.2f}"
    assert logged(r"There are ([\d,]+) rows") == [f"{len(closed['lines']):,}"]

    # Every stay moves to another carrier, so all of that month is credited and charged again.
    bravo_id = manager.call("carriers/add", name="Bravo")
    for start in range(0, len(stays), TRAILERS):
        picked = [stay | {"carrier_id": norte_id} for stay in stays[start:start + TRAILERS]]
        manager.call("trailers/assign", seen=picked, carrier_id=bravo_id)
    assert manager.call("billing/statement", carrier_id=norte_id, month=first) == closed
    for carrier_id, sign in [(norte_id, -1), (bravo_id, 1)]:
        statement = manager.timed("billing/statement", carrier_id=carrier_id, month=following)
        assert len(statement["adjustments"]) == len(closed["lines"])
        assert float(statement["adjusted"]) == sign * float(figures["owed"])
    manager.timed("billing/overview", month=following)


settings = {"ADMIN_EMAIL": "manager@example.com", "ADMIN_PASSWORD": PASSWORD, "SMTP": "log"}
with open("server.log", "w") as log:
    server = subprocess.Popen([os.environ["PROGRAM"]], env=os.environ | settings, stdout=log, stderr=log)
    try:
        check_a_month()
    finally:
        server.terminate()
        server.wait()
