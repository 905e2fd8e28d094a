#!/usr/bin/env python3
"""Runs two copies of the built server on one database, with the largest requests that they take.

INSTALLATIONS and LINES set the size of the one large product.
"""
import os, random
from collections import Counter
from concurrent.futures import ThreadPoolExecutor

from api import ADMIN, Company, call, declare, product, serving

INSTALLATIONS = int(os.environ.get("INSTALLATIONS", 20_000))
LINES = int(os.environ.get("LINES", 1_000))
rng = random.Random(1)


def all_pages(token, path):
    page = {"next": ""}
    while page.get("next") is not None:
        page = call(token, "GET", f"{path}?after={page['next']}")
        yield from page["items"]


def run():
    company = Company(subsidiary_count=40)
    subsidiaries, owners, auditor = company.subsidiaries, company.owners, company.auditor
    editions = product("Database", 10)
    small = [product(f"Tool {n}", 1)[0] for n in range(200)]
    bought, orders = {}, []

    def order(lines):
        for at in range(0, len(lines), 200):
            entered = company.order(lines[at : at + 200])
            bought.update(zip(entered["line_ids"], lines[at:]))
            orders.append(entered)

    def random_line():
        rank = rng.randrange(len(editions))
        return dict(
            edition_id=editions[rank],
            quantity=rng.randint(1, 2 * INSTALLATIONS // LINES - 1),
            downgrade_ids=editions[max(rank - 3, 0) : rank],
            subsidiaries="all" if rng.random() < 0.2 else {"only": rng.sample(subsidiaries, 2)},
        )

    def install(n, edition_ids):
        systems = [f"{n}-{at}-".ljust(200, "망") for at in range(len(edition_ids))]
        items = [dict(system=s, edition_id=e) for s, e in zip(systems, edition_ids)]
        declare(owners[n % len(owners)], items, copy=n % 2)

    # Owners declare through both copies while purchasing enters its orders.
    batches = [rng.choices(editions, k=1_000) for _ in range(INSTALLATIONS // 1_000)] + [small * 5]
    with ThreadPoolExecutor(4) as pool:
        entering = pool.submit(order, [random_line() for _ in range(LINES)])
        list(pool.map(install, range(len(batches)), batches))
        entering.result()
    order([dict(edition_id=id, quantity=3, subsidiaries="all") for id in small])
    order([
        dict(line, edition_id=editions[-1], upgrades_line_id=id)
        for id, line in list(bought.items())[:200]
        if line["edition_id"] != editions[-1]
    ])

    audit = company.signed_audit()
    evidence = list(all_pages(auditor, f"/audits/{audit}/evidence"))
    assert len(evidence) == INSTALLATIONS + 1_000

    used = Counter()
    for line in bought.values():
        used[line.get("upgrades_line_id")] += line["quantity"]
    for item in (item for item in evidence if "license" in item):
        line = bought[item["license"]["line_id"]]
        used[item["license"]["line_id"]] += 1
        assert item["edition_id"] in [line["edition_id"], *line.get("downgrade_ids", [])]
        scope = line["subsidiaries"]
        assert scope == "all" or item["subsidiary_id"] in scope["only"]
    assert all(used[id] <= line["quantity"] for id, line in bought.items())

    true_up = company.true_up(audit)
    uncovered = sum(item["basis"] == "uncovered" for item in evidence)
    assert 0 < uncovered == true_up["quantity"] == company.shortfall()

    # Upgrades after the audit uncover installations, and add nothing to what it takes to close it.
    upgrades = len(orders)
    older = [(id, line) for id, line in bought.items() if line["edition_id"] in editions[:-1]]
    order([
        dict(line, edition_id=editions[-1], downgrade_ids=[], upgrades_line_id=id)
        for id, line in older[-200:]
    ])
    order([dict(edition_id=id, quantity=1, subsidiaries="all") for id in small])
    true_up = company.true_up(audit)
    assert 0 < true_up["outstanding"] < company.shortfall()

    # Buying just what the true-up lists closes it, even if a mistaken order had closed it first.
    mistake, listed = len(orders), company.lines_to_buy(audit)
    order([dict(random_line(), quantity=1_000_000, subsidiaries="all")])
    for at in range(0, len(listed), 10):
        order(listed[at : at + 10])
    company.void(orders[mistake])
    assert company.true_up(audit)["status"] == "closed"

    # Without those upgrades, buying what's then outstanding leaves nothing uncovered.
    company.void(orders[upgrades])
    order(company.lines_to_buy(audit))
    assert company.true_up(audit)["status"] == "closed"
    assert company.shortfall(copy=1) == 0
    assert call(auditor, "GET", "/installations?covered=false")["items"] == []

    # Installations change hands through both copies, and the signed audit keeps them where they were.
    def move(at):
        body = {"subsidiary_id": subsidiaries[at]}
        call(ADMIN, "POST", f"/installations/{evidence[at * len(evidence) // 20]['id']}/move", body, at % 2)

    with ThreadPoolExecutor(4) as pool:
        list(pool.map(move, range(20)))
    assert call(auditor, "GET", "/shortfall")["installed"] == len(evidence)
    assert list(all_pages(auditor, f"/audits/{audit}/evidence")) == evidence

    call(auditor, "GET", f"/orders/{orders[0]['id']}")
    first = call(owners[0], "GET", "/installations")["items"][0]["id"]
    call(owners[0], "DELETE", f"/installations/{first}")
    call(auditor, "DELETE", f"/audits/{company.draft_audit()}")


with serving(copies=2):
    run()
