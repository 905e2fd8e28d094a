"""What the scripts share: starting the built server, and calling it."""
import contextlib, json, os, re, subprocess, time, urllib.error, urllib.request

PORTS = [int(os.environ["PORT"]), int(os.environ["PORT"]) + 1]
ADMIN = "a token for the scripts alone"
slowest = {}


def call(token, method, path, body=None, copy=0):
    request = urllib.request.Request(
        f"http://127.0.0.1:{PORTS[copy]}{path}",
        data=None if body is None else json.dumps(body).encode(),
        headers={"authorization": f"Bearer {token}", "content-type": "application/json"},
        method=method,
    )
    began = time.monotonic()
    try:
        with urllib.request.urlopen(request, timeout=120) as reply:
            text = reply.read()
    except urllib.error.HTTPError as refusal:
        raise AssertionError(f"{method} {path}: {refusal.code} {refusal.read()}") from None
    route = method + " " + re.sub(r"\d+", ":id", path.split("?")[0])
    slowest[route] = max(slowest.get(route, 0), time.monotonic() - began)
    return json.loads(text) if text else None


def wait_until_up(copy):
    for _ in range(600):
        try:
            return urllib.request.urlopen(f"http://127.0.0.1:{PORTS[copy]}/healthz").close()
        except OSError:
            time.sleep(0.1)
    raise AssertionError("the server didn't start")


def add(path, **body):
    return call(ADMIN, "POST", path, body)["id"]


def account(role, **more):
    id = add("/accounts", name=role, role=role, **more)
    return call(ADMIN, "POST", f"/accounts/{id}/token")["token"]


def product(name, edition_count):
    id = add("/products", name=name)
    return [add(f"/products/{id}/editions", name=f"v{n}", rank=n) for n in range(edition_count)]


@contextlib.contextmanager
def serving(copies):
    servers = []
    try:
        for copy in range(copies):
            settings = dict(os.environ, PORT=str(PORTS[copy]), ADMIN_TOKEN=ADMIN)
            servers.append(subprocess.Popen([os.environ["PROGRAM"]], env=settings))
            wait_until_up(copy)
        yield
    finally:
        for server in servers:
            server.terminate()
            server.wait()
        for route, seconds in sorted(slowest.items()):
            print(f"{seconds:7.2f} s  {route}")
