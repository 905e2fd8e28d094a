#!/usr/bin/env python3
"""Times voids after which 900 orders are worked out again for 12 true-ups.

A mistaken order closes the true-ups first, so that the 900 are quick to enter. Their lines' rights
differ, and some are upgrades.
"""
import time

from api import account, add, call, product, serving

LIMIT = 60  # Seconds.


def line(n):
    left_out = [subsidiaries[n % 10], subsidiaries[n % 7]]
    permitted = {"only": [id for id in subsidiaries if id not in left_out]}
    older = editions[: n % 4]
    return dict(edition_id=editions[n % 4], downgrade_ids=older, quantity=1, subsidiaries=permitted)


def order(reference, lines):
    body = dict(reference=reference, supplier="한빛", purchased_on="2027-01-04", lines=lines)
    return call(purchaser, "POST", "/orders", body)


def void_in_time(entered, limit, outstanding):
    began = time.monotonic()
    call(purchaser, "POST", f"/orders/{entered['id']}/void")
    seconds = time.monotonic() - began
    print(f"{seconds:7.2f} s  void of order {entered['id']}")
    assert seconds < limit, f"the void took {seconds:.0f} s"

    assert call(auditor, "GET", "/shortfall")["shortfall"] == outstanding
    for id in audits:
        assert call(auditor, "GET", f"/audits/{id}/true-up")["outstanding"] == outstanding


def later_line(n):
    if n % 50 == 25:
        base = 4 * (n // 50)
        return dict(line(base), edition_id=editions[1], downgrade_ids=editions[:1],
            upgrades_line_id=before[0]["line_ids"][base])
    return line(n)


with serving(copies=1):
    subsidiaries = [add("/subsidiaries", name=f"자회사 {n}") for n in range(10)]
    purchaser, auditor = account("purchaser"), account("auditor")
    editions = product("Database", 4)
    before = [order(f"Before {n}", [line(200 * n + at) for at in range(200)]) for n in range(5)]
    for id in subsidiaries:
        items = [dict(system=f"host {n}", edition_id=editions[n % 4]) for n in range(210)]
        call(account("owner", subsidiary_id=id), "POST", "/installations", {"installations": items})

    audits = [call(auditor, "POST", "/audits", {"name": "2027"})["id"] for _ in range(12)]
    for id in audits:
        call(auditor, "POST", f"/audits/{id}/sign")
    mistake = order("Mistake", [dict(line(3), quantity=2_000, subsidiaries="all")])
    later = [order(f"After {n}", [later_line(n)]) for n in range(900)]

    # The 18 upgrades add no units.
    void_in_time(mistake, LIMIT, outstanding=218)

    # A recent order's void doesn't have to start from the audit.
    void_in_time(later[-2], LIMIT / 6, outstanding=219)
