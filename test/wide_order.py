#!/usr/bin/env python3
"""Enters orders that each close thousands of lines of several true-ups."""
import os, subprocess

from api import Company, declare, in_time, product, serving

AUDITS = 6
LIMIT = 30  # Seconds. It takes a few, unless the work is quadratic in the lines.


def after_a_quiet_day(change):
    """Has Postgres plan by the tables as they were before the change, and times it."""
    tables = "closing, audit_tally, installation, edition"
    subprocess.run(["psql", "-qc", f"analyze {tables}", os.environ["DATABASE_URL"]], check=True)
    with in_time(LIMIT):
        return change()


def close_in_one_order(products):
    editions = [id for each in products for id in each]
    for owner in company.owners:
        declare(owner, [dict(system="host", edition_id=id) for id in editions])
    audits = [company.signed_audit() for _ in range(AUDITS)]

    lines = [
        dict(edition_id=each[-1], downgrade_ids=each[:-1], quantity=10_000, subsidiaries="all")
        for each in products
    ]

    def expect_true_ups(status):
        for id in audits:
            assert company.true_up(id)["status"] == status

    entered = after_a_quiet_day(lambda: company.order(lines))
    expect_true_ups("closed")
    after_a_quiet_day(lambda: company.void(entered))
    expect_true_ups("open")
    after_a_quiet_day(lambda: company.order(lines))
    expect_true_ups("closed")


with serving(copies=1):
    company = Company(subsidiary_count=40)
    for count, edition_count in [(40, 1), (1, 40)]:
        products = [product(f"Product {n} of {count}", edition_count) for n in range(count)]
        close_in_one_order(products)
