#!/usr/bin/env python3
"""Times a per-core product with 20,000 installations that need 64 units each."""
from api import ADMIN, Company, add, call, declare, in_time, product, serving

LIMIT = 10  # Seconds.
TERMS = dict(cores_per_unit=1, minimum_cores=1)


@in_time(LIMIT)
def order(lines):
    company.order(lines)


@in_time(LIMIT)
def install(owner, edition_id, count):
    items = [dict(system=f"host {n}", edition_id=edition_id, cores=64) for n in range(count)]
    return declare(owner, items)


@in_time(LIMIT)
def resize(id, cores):
    call(owners[0], "POST", f"/installations/{id}/resize", {"cores": cores})


@in_time(LIMIT)
def move(id, subsidiary_id):
    call(ADMIN, "POST", f"/installations/{id}/move", {"subsidiary_id": subsidiary_id})


@in_time(LIMIT)
def page_of(token, path):
    return call(token, "GET", path)


def many_installations():
    editions = product("Database", 4, per_core=TERMS)
    ids = [install(owner, id, 500) for owner in owners for id in editions]
    line = dict(edition_id=editions[3], downgrade_ids=editions[:3], quantity=1_000, subsidiaries="all")
    for _ in range(5):
        order([line] * 200)
    assert call(auditor, "GET", "/shortfall")["installed"] == 20_000 and company.shortfall() == 280_000

    with in_time(60):
        audit = company.signed_audit()
    for path in ["/installations", f"/audits/{audit}/evidence"]:
        for covered in ["", "true", "false"]:
            page = page_of(auditor, f"{path}?limit=200&covered={covered}")
            assert len(page["items"]) == 200

    order(company.lines_to_buy(audit))
    assert company.true_up(audit)["status"] == "closed"
    assert company.shortfall() == 0

    resize(ids[0][0], 1_024)
    assert company.shortfall() == 960
    resize(ids[0][1], 1)
    assert company.shortfall() == 897

    elsewhere = add("/subsidiaries", name="분사")
    for batch in ids[-4:]:
        move(batch[-1], elsewhere)
        assert call(auditor, "GET", f"/installations/{batch[-1]}")["subsidiary_id"] == elsewhere
    assert call(auditor, "GET", f"/audits/{audit}/evidence?subsidiary_id={elsewhere}")["items"] == []


def many_lines_on_a_page():
    """Each of a page's 12,800 units is from a line of its own."""
    editions = product("Retail", 4, per_core=TERMS)
    ids = install(owners[0], editions[0], 200)
    line = dict(edition_id=editions[0], quantity=1, subsidiaries={"only": subsidiaries})
    for _ in range(64):
        order([line] * 200)

    page = page_of(owners[0], "/installations?limit=200&product_id=2")
    assert [len(item["licenses"]) for item in page["items"]] == [64] * 200
    resize(ids[0], 1_024)
    resize(ids[1], 1)
    assert call(auditor, "GET", f"/installations/{ids[0]}")["missing"] == 897
    move(ids[0], subsidiaries[1])
    assert call(owners[1], "GET", f"/installations/{ids[0]}")["missing"] == 897


with serving(copies=1):
    company = Company(subsidiary_count=10)
    subsidiaries, owners, auditor = company.subsidiaries, company.owners, company.auditor
    many_installations()
    many_lines_on_a_page()
