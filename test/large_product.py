#!/usr/bin/env python3
"""Enters 10,000 lines of a product that has 20 editions installed at 40 subsidiaries."""
from api import Company, call, declare, product, serving

LINES = 10_000


def upgrade(order, **rights):
    bases = call(company.purchaser, "GET", f"/orders/{order['id']}")["lines"]
    lines = [dict(rights, quantity=base["quantity"], upgrades_line_id=base["id"]) for base in bases]
    return company.order(lines)


def install(editions, system):
    for owner in company.owners:
        declare(owner, [dict(system=system, edition_id=id) for id in editions])


def lines_that_fit_everything():
    editions = product("Alike", 20)
    install(editions, "host")
    older = editions[:-1]
    line = dict(edition_id=editions[-1], downgrade_ids=older, quantity=1, subsidiaries="all")
    for _ in range(LINES // 200):
        company.order([line] * 200)
    assert company.shortfall() == 0


def lines_that_differ():
    """Each leaves out an edition and two subsidiaries. It ends with an audit, a void and upgrades."""
    subsidiaries = company.subsidiaries
    *editions, newer, newest = product("Different", 22)
    for n in range(13):
        install(editions, f"host {n}")

    def line(n):
        left_out = [subsidiaries[n % 23], subsidiaries[23 + n % 17]]
        return dict(
            edition_id=editions[-1],
            downgrade_ids=[id for id in editions[:-1] if id != editions[n % 19]],
            quantity=1,
            subsidiaries={"only": [id for id in subsidiaries if id not in left_out]},
        )

    orders = []
    for at in range(0, LINES, 200):
        if at == LINES - 600:
            audit = company.signed_audit()
        orders.append(company.order([line(n) for n in range(at, at + 200)]))
    assert company.shortfall() == company.true_up(audit)["outstanding"] == 400

    company.void(orders[0])
    assert company.shortfall() == company.true_up(audit)["outstanding"] == 600

    # Each of the 200 units has to free another for the installation that it uncovered.
    first = upgrade(orders[1], edition_id=newer, subsidiaries="all")
    assert company.shortfall() == 800
    upgrade(first, edition_id=newest, downgrade_ids=editions, subsidiaries={"only": subsidiaries[:2]})
    assert company.shortfall() == company.true_up(audit)["outstanding"] == 600


with serving(copies=1):
    company = Company(subsidiary_count=40)
    lines_that_fit_everything()
    lines_that_differ()
