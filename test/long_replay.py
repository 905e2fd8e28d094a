#!/usr/bin/env python3
"""Times voids after which 900 orders are worked out again for 12 true-ups.

A mistaken order closes the true-ups first, so that the 900 are quick to enter. Their lines' rights
differ, and some are upgrades.
"""
from api import Company, in_time, product, serving
from replays import AUDITS, audit_a_shortfall, outstanding

LIMIT = 60  # Seconds.


def line(n):
    subsidiaries = company.subsidiaries
    left_out = [subsidiaries[n % 10], subsidiaries[n % 7]]
    permitted = {"only": [id for id in subsidiaries if id not in left_out]}
    older = editions[: n % 4]
    return dict(edition_id=editions[n % 4], downgrade_ids=older, quantity=1, subsidiaries=permitted)


def expect_missing(units):
    assert company.shortfall() == units
    assert outstanding(company, audits) == [units] * AUDITS


def later_line(n):
    if n % 50 == 25:
        base = 4 * (n // 50)
        return dict(line(base), edition_id=editions[1], downgrade_ids=editions[:1],
            upgrades_line_id=before[0]["line_ids"][base])
    return line(n)


with serving(copies=1):
    company = Company(subsidiary_count=10)
    editions = product("Database", 4)
    before, audits = audit_a_shortfall(company, editions, line)
    mistake = company.order([dict(line(3), quantity=2_000, subsidiaries="all")])
    later = [company.order([later_line(n)]) for n in range(900)]

    # The 18 upgrades add no units.
    with in_time(LIMIT):
        company.void(mistake)
    expect_missing(218)

    # A recent order's void doesn't have to start from the audit.
    with in_time(LIMIT / 6):
        company.void(later[-2])
    expect_missing(219)
