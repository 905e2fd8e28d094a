#!/usr/bin/env python3
"""Enters 10,000 lines of a product that has 20 editions installed at 40 subsidiaries."""
from api import account, add, call, product, serving

LINES = 10_000


def order(reference, lines):
    body = dict(reference=reference, supplier="한빛", purchased_on="2027-01-04", lines=lines)
    return call(purchaser, "POST", "/orders", body)["id"]


def shortfall():
    return call(purchaser, "GET", "/shortfall")["shortfall"]


def install(editions, system):
    for owner in owners:
        items = [dict(system=system, edition_id=id) for id in editions]
        call(owner, "POST", "/installations", {"installations": items})


def lines_that_fit_everything():
    editions = product("Alike", 20)
    install(editions, "host")
    line = dict(edition_id=editions[-1], downgrade_ids=editions[:-1], quantity=1, subsidiaries="all")
    for n in range(LINES // 200):
        order(f"Alike {n}", [line] * 200)
    assert shortfall() == 0


with serving(copies=1):
    subsidiaries = [add("/subsidiaries", name=f"자회사 {n}") for n in range(40)]
    owners = [account("owner", subsidiary_id=id) for id in subsidiaries]
    purchaser = account("purchaser")
    lines_that_fit_everything()
