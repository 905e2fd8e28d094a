#!/usr/bin/env python3
"""Voids the first of 900 orders that have each closed a unit of 12 true-ups.

It takes over a minute, so the gate doesn't run this. After `stet build`, run:

    DATA=$(mktemp -d) PORT=8080 PROGRAM=tmp/main kit/bin/with-database slow/void_of_first_order.py
"""
import os, sys, time

sys.path.insert(0, os.path.join(os.path.dirname(__file__), "..", "test"))
from api import account, add, call, product, serving


def line(n):
    older = editions[: n % 4]
    return dict(edition_id=editions[n % 4], downgrade_ids=older, quantity=1, subsidiaries="all")


def order(reference, lines):
    body = dict(reference=reference, supplier="한빛", purchased_on="2027-01-04", lines=lines)
    return call(purchaser, "POST", "/orders", body)["id"]


def outstanding():
    return [call(auditor, "GET", f"/audits/{id}/true-up")["outstanding"] for id in audits]


with serving(copies=1):
    subsidiaries = [add("/subsidiaries", name=f"자회사 {n}") for n in range(10)]
    purchaser, auditor = account("purchaser"), account("auditor")
    editions = product("Database", 4)
    for at in range(0, 1_000, 200):
        order(f"Before {at}", [line(n) for n in range(at, at + 200)])
    for id in subsidiaries:
        items = [dict(system=f"host {n}", edition_id=editions[n % 4]) for n in range(210)]
        call(account("owner", subsidiary_id=id), "POST", "/installations", {"installations": items})

    audits = [call(auditor, "POST", "/audits", {"name": "2027"})["id"] for _ in range(12)]
    for id in audits:
        call(auditor, "POST", f"/audits/{id}/sign")
    orders = [order(f"After {n}", [line(n)]) for n in range(900)]
    assert outstanding() == [200] * 12

    began = time.monotonic()
    call(purchaser, "POST", f"/orders/{orders[0]}/void")
    seconds = time.monotonic() - began
    assert seconds < 60, f"the void took {seconds:.0f} s"
    assert outstanding() == [201] * 12
