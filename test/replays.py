"""The set-up that the scripts which time a void's replay share."""
from api import declare

AUDITS = 12


def audit_a_shortfall(company, editions, line):
    """Enters `line(n)` for 1,000 lines, declares 210 installations at each subsidiary, and signs the
    audits. Returns the orders, and the audits' ids."""
    orders = [company.order([line(at + n) for n in range(200)]) for at in range(0, 1_000, 200)]
    for owner in company.owners:
        declare(owner, [dict(system=f"host {n}", edition_id=editions[n % 4]) for n in range(210)])
    return orders, [company.signed_audit() for _ in range(AUDITS)]


def outstanding(company, audit_ids):
    return [company.true_up(id)["outstanding"] for id in audit_ids]
