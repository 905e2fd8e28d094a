#!/usr/bin/env python3
"""Times a per-core product with 20,000 installations that need 64 units each."""
import time

from api import ADMIN, account, add, call, serving


def in_time(limit, token, method, path, body=None):
    began = time.monotonic()
    reply = call(token, method, path, body)
    seconds = time.monotonic() - began
    assert seconds < limit, f"{method} {path} took {seconds:.0f} s"
    return reply


def order(reference, lines):
    body = dict(reference=reference, supplier="한빛", purchased_on="2027-01-04", lines=lines)
    return in_time(10, purchaser, "POST", "/orders", body)


def shortfall():
    return call(auditor, "GET", "/shortfall")["shortfall"]


def product(name):
    id = add("/products", name=name, per_core=dict(cores_per_unit=1, minimum_cores=1))
    return [add(f"/products/{id}/editions", name=f"v{n}", rank=n) for n in range(4)]


def declare(owner, edition_id, count, cores):
    items = [dict(system=f"host {n}", edition_id=edition_id, cores=cores) for n in range(count)]
    return in_time(10, owner, "POST", "/installations", {"installations": items})["ids"]


def resize(id, cores):
    in_time(10, owners[0], "POST", f"/installations/{id}/resize", {"cores": cores})


def move(id, subsidiary_id):
    in_time(10, ADMIN, "POST", f"/installations/{id}/move", {"subsidiary_id": subsidiary_id})


def many_installations():
    editions = product("Database")
    ids = [declare(owner, id, 500, 64) for owner in owners for id in editions]
    line = dict(edition_id=editions[3], downgrade_ids=editions[:3], quantity=1_000, subsidiaries="all")
    for n in range(5):
        order(f"PO-{n}", [line] * 200)
    assert call(auditor, "GET", "/shortfall")["installed"] == 20_000 and shortfall() == 280_000

    began = time.monotonic()
    audit = call(auditor, "POST", "/audits", {"name": "2027"})["id"]
    call(auditor, "POST", f"/audits/{audit}/sign")
    assert time.monotonic() - began < 60
    for path in ["/installations", f"/audits/{audit}/evidence"]:
        for covered in ["", "true", "false"]:
            page = in_time(10, auditor, "GET", f"{path}?limit=200&covered={covered}")
            assert len(page["items"]) == 200

    order("True-up", [
        dict(
            edition_id=line["edition_id"],
            quantity=line["outstanding"],
            subsidiaries={"only": [line["subsidiary_id"]]},
        )
        for line in call(purchaser, "GET", f"/audits/{audit}/true-up")["lines"]
    ])
    assert call(purchaser, "GET", f"/audits/{audit}/true-up")["status"] == "closed"
    assert shortfall() == 0

    resize(ids[0][0], 1_024)
    assert shortfall() == 960
    resize(ids[0][1], 1)
    assert shortfall() == 897

    elsewhere = add("/subsidiaries", name="분사")
    for batch in ids[-4:]:
        move(batch[-1], elsewhere)
        assert call(auditor, "GET", f"/installations/{batch[-1]}")["subsidiary_id"] == elsewhere
    assert call(auditor, "GET", f"/audits/{audit}/evidence?subsidiary_id={elsewhere}")["items"] == []


def many_lines_on_a_page():
    """Each of a page's 12,800 units is from a line of its own."""
    editions = product("Retail")
    ids = declare(owners[0], editions[0], 200, 64)
    line = dict(edition_id=editions[0], quantity=1, subsidiaries={"only": subsidiaries})
    for n in range(64):
        order(f"Retail {n}", [line] * 200)

    page = in_time(10, owners[0], "GET", "/installations?limit=200&product_id=2")
    assert [len(item["licenses"]) for item in page["items"]] == [64] * 200
    resize(ids[0], 1_024)
    resize(ids[1], 1)
    assert call(auditor, "GET", f"/installations/{ids[0]}")["missing"] == 897
    move(ids[0], subsidiaries[1])
    assert call(owners[1], "GET", f"/installations/{ids[0]}")["missing"] == 897


with serving(copies=1):
    subsidiaries = [add("/subsidiaries", name=f"자회사 {n}") for n in range(10)]
    owners = [account("owner", subsidiary_id=id) for id in subsidiaries]
    purchaser, auditor = account("purchaser"), account("auditor")
    many_installations()
    many_lines_on_a_page()
