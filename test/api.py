"""What the scripts share: starting the built server, calling it, and timing it."""
import contextlib, itertools, json, os, re, subprocess, time, urllib.error, urllib.request

PORTS = [int(os.environ["PORT"]), int(os.environ["PORT"]) + 1]
ADMIN = "a token for the scripts alone"
slowest = {}


def call(token, method, path, body=None, copy=0):
    request = urllib.request.Request(
        f"http://127.0.0.1:{PORTS[copy]}{path}",
        data=None if body is None else json.dumps(body).encode(),
        headers={"authorization": f"Bearer {token}", "content-type": "application/json"},
        method=method,
    )
    began = time.monotonic()
    try:
        with urllib.request.urlopen(request, timeout=120) as reply:
            text = reply.read()
    except urllib.error.HTTPError as refusal:
        raise AssertionError(f"{method} {path}: {refusal.code} {refusal.read()}") from None
    route = method + " " + re.sub(r"\d+", ":id", path.split("?")[0])
    slowest[route] = max(slowest.get(route, 0), time.monotonic() - began)
    return json.loads(text) if text else None


def wait_until_up(copy):
    for _ in range(600):
        try:
            return urllib.request.urlopen(f"http://127.0.0.1:{PORTS[copy]}/healthz").close()
        except OSError:
            time.sleep(0.1)
    raise AssertionError("the server didn't start")


def add(path, **body):
    return call(ADMIN, "POST", path, body)["id"]


def account(role, **more):
    id = add("/accounts", name=role, role=role, **more)
    return call(ADMIN, "POST", f"/accounts/{id}/token")["token"]


def product(name, edition_count, **terms):
    id = add("/products", name=name, **terms)
    return [add(f"/products/{id}/editions", name=f"v{n}", rank=n) for n in range(edition_count)]


def declare(owner, items, copy=0):
    return call(owner, "POST", "/installations", {"installations": items}, copy)["ids"]


class Company:
    """Subsidiaries with an owner each, a purchaser and an auditor."""

    def __init__(self, subsidiary_count):
        self.subsidiaries = [add("/subsidiaries", name=f"자회사 {n}") for n in range(subsidiary_count)]
        self.owners = [account("owner", subsidiary_id=id) for id in self.subsidiaries]
        self.purchaser, self.auditor = account("purchaser"), account("auditor")
        self.order_numbers = itertools.count(1)

    def order(self, lines):
        reference = f"PO-{next(self.order_numbers)}"
        body = dict(reference=reference, supplier="한빛", purchased_on="2027-01-04", lines=lines)
        return call(self.purchaser, "POST", "/orders", body)

    def void(self, order):
        call(self.purchaser, "POST", f"/orders/{order['id']}/void")

    def draft_audit(self):
        return call(self.auditor, "POST", "/audits", {"name": "2027"})["id"]

    def signed_audit(self):
        id = self.draft_audit()
        call(self.auditor, "POST", f"/audits/{id}/sign")
        return id

    def true_up(self, audit_id):
        return call(self.purchaser, "GET", f"/audits/{audit_id}/true-up")

    def lines_to_buy(self, audit_id):
        """An order's lines for just what a true-up shows as outstanding."""
        return [
            dict(
                edition_id=line["edition_id"],
                quantity=line["outstanding"],
                subsidiaries={"only": [line["subsidiary_id"]]},
            )
            for line in self.true_up(audit_id)["lines"]
            if line["outstanding"] > 0
        ]

    def shortfall(self, copy=0):
        return call(self.auditor, "GET", "/shortfall", copy=copy)["shortfall"]


@contextlib.contextmanager
def in_time(limit):
    """Fails unless its block ends within that many seconds."""
    began = time.monotonic()
    yield
    seconds = time.monotonic() - began
    assert seconds < limit, f"it took {seconds:.0f} s, and the limit is {limit:.0f} s"


@contextlib.contextmanager
def serving(copies):
    servers = []
    try:
        for copy in range(copies):
            settings = dict(os.environ, PORT=str(PORTS[copy]), ADMIN_TOKEN=ADMIN)
            servers.append(subprocess.Popen([os.environ["PROGRAM"]], env=settings))
            wait_until_up(copy)
        yield
    finally:
        for server in servers:
            server.terminate()
            server.wait()
        for route, seconds in sorted(slowest.items()):
            print(f"{seconds:7.2f} s  {route}")
