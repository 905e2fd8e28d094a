#!/usr/bin/env python3
"""Enters orders that each close thousands of lines of several true-ups."""
import os, subprocess, time

from api import account, add, call, product, serving

AUDITS = 6
LIMIT = 30  # Seconds. It takes a few, unless the work is quadratic in the lines.


def in_time(purchaser, path, body=None):
    # Postgres plans by the tables as they were before the change, as it would after a quiet day.
    tables = "closing, audit_tally, installation, edition"
    subprocess.run(["psql", "-qc", f"analyze {tables}", os.environ["DATABASE_URL"]], check=True)

    began = time.monotonic()
    reply = call(purchaser, "POST", path, body)
    seconds = time.monotonic() - began
    assert seconds < LIMIT, f"POST {path} took {seconds:.0f} s"
    return reply


def close_in_one_order(owners, purchaser, auditor, products):
    editions = [id for each in products for id in each]
    for owner in owners:
        items = [dict(system="host", edition_id=id) for id in editions]
        call(owner, "POST", "/installations", {"installations": items})
    audits = [call(auditor, "POST", "/audits", {"name": "2027"})["id"] for _ in range(AUDITS)]
    for id in audits:
        call(auditor, "POST", f"/audits/{id}/sign")

    lines = [
        dict(edition_id=each[-1], downgrade_ids=each[:-1], quantity=10_000, subsidiaries="all")
        for each in products
    ]
    reference = f"PO-{audits[0]}"
    body = dict(reference=reference, supplier="한빛", purchased_on="2027-01-04", lines=lines)

    def expect_true_ups(status):
        for id in audits:
            assert call(auditor, "GET", f"/audits/{id}/true-up")["status"] == status

    entered = in_time(purchaser, "/orders", body)
    expect_true_ups("closed")
    in_time(purchaser, f"/orders/{entered['id']}/void")
    expect_true_ups("open")
    in_time(purchaser, "/orders", body)
    expect_true_ups("closed")


with serving(copies=1):
    subsidiaries = [add("/subsidiaries", name=f"자회사 {n}") for n in range(40)]
    owners = [account("owner", subsidiary_id=id) for id in subsidiaries]
    purchaser, auditor = account("purchaser"), account("auditor")
    for count, edition_count in [(40, 1), (1, 40)]:
        products = [product(f"Product {n} of {count}", edition_count) for n in range(count)]
        close_in_one_order(owners, purchaser, auditor, products)
