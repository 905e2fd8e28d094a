#!/usr/bin/env python3
"""Enters 10,000 lines of a product that has 20 editions installed at 40 subsidiaries."""
from api import account, add, call, product, serving

LINES = 10_000


def order(reference, lines):
    body = dict(reference=reference, supplier="한빛", purchased_on="2027-01-04", lines=lines)
    return call(purchaser, "POST", "/orders", body)["id"]


def upgrade(order_id, **rights):
    bases = call(purchaser, "GET", f"/orders/{order_id}")["lines"]
    lines = [dict(rights, quantity=base["quantity"], upgrades_line_id=base["id"]) for base in bases]
    return order(f"Upgrade of {order_id}", lines)


def shortfall():
    return call(purchaser, "GET", "/shortfall")["shortfall"]


def install(editions, system):
    for owner in owners:
        items = [dict(system=system, edition_id=id) for id in editions]
        call(owner, "POST", "/installations", {"installations": items})


def lines_that_fit_everything():
    editions = product("Alike", 20)
    install(editions, "host")
    older = editions[:-1]
    line = dict(edition_id=editions[-1], downgrade_ids=older, quantity=1, subsidiaries="all")
    for n in range(LINES // 200):
        order(f"Alike {n}", [line] * 200)
    assert shortfall() == 0


def lines_that_differ():
    """Each leaves out an edition and two subsidiaries. It ends with an audit, a void and upgrades."""
    *editions, newer, newest = product("Different", 22)
    for n in range(13):
        install(editions, f"host {n}")

    def line(n):
        left_out = [subsidiaries[n % 23], subsidiaries[23 + n % 17]]
        return dict(
            edition_id=editions[-1],
            downgrade_ids=[id for id in editions[:-1] if id != editions[n % 19]],
            quantity=1,
            subsidiaries={"only": [id for id in subsidiaries if id not in left_out]},
        )

    ids = []
    for at in range(0, LINES, 200):
        if at == LINES - 600:
            audit = call(auditor, "POST", "/audits", {"name": "2027"})["id"]
            call(auditor, "POST", f"/audits/{audit}/sign")
        ids.append(order(f"Different {at}", [line(n) for n in range(at, at + 200)]))
    assert shortfall() == call(auditor, "GET", f"/audits/{audit}/true-up")["outstanding"] == 400

    call(purchaser, "POST", f"/orders/{ids[0]}/void")
    assert shortfall() == call(auditor, "GET", f"/audits/{audit}/true-up")["outstanding"] == 600

    # Each of the 200 units has to free another for the installation that it uncovered.
    first = upgrade(ids[1], edition_id=newer, subsidiaries="all")
    assert shortfall() == 800
    upgrade(first, edition_id=newest, downgrade_ids=editions, subsidiaries={"only": subsidiaries[:2]})
    assert shortfall() == call(auditor, "GET", f"/audits/{audit}/true-up")["outstanding"] == 600


with serving(copies=1):
    subsidiaries = [add("/subsidiaries", name=f"자회사 {n}") for n in range(40)]
    owners = [account("owner", subsidiary_id=id) for id in subsidiaries]
    purchaser, auditor = account("purchaser"), account("auditor")
    lines_that_fit_everything()
    lines_that_differ()
