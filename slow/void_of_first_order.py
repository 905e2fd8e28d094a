#!/usr/bin/env python3
"""Voids the first of 900 orders that have each closed a unit of 12 true-ups.

It takes over a minute, so the gate doesn't run this. After `stet build`, run:

    DATA=$(mktemp -d) PORT=8080 PROGRAM=tmp/main kit/bin/with-database slow/void_of_first_order.py
"""
import os, sys

sys.path.insert(0, os.path.join(os.path.dirname(__file__), "..", "test"))
from api import Company, in_time, product, serving
from replays import AUDITS, audit_a_shortfall, outstanding


def line(n):
    older = editions[: n % 4]
    return dict(edition_id=editions[n % 4], downgrade_ids=older, quantity=1, subsidiaries="all")


with serving(copies=1):
    company = Company(subsidiary_count=10)
    editions = product("Database", 4)
    _, audits = audit_a_shortfall(company, editions, line)
    orders = [company.order([line(n)]) for n in range(900)]
    assert outstanding(company, audits) == [200] * AUDITS

    with in_time(60):
        company.void(orders[0])
    assert outstanding(company, audits) == [201] * AUDITS
