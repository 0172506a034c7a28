"""Fills a server through its real routes, and checks its rankings against plain counting."""
import json, os, random, socket, subprocess, sys, tempfile, time, urllib.request, uuid
from collections import Counter
from concurrent.futures import ThreadPoolExecutor
from datetime import date, timedelta

TRAYS, CLAIMS, DAYS = 6000, 500, 90
KINDS = "phone laptop headphones charger watch wallet keys glasses belt hat scarf bag".split()
COLORS = "black black black gray silver white brown red blue green".split()


class Admin:
    def __init__(self, port):
        self.site = f"http://127.0.0.1:{port}"
        self.browser = urllib.request.build_opener(
            urllib.request.ProxyHandler({}), urllib.request.HTTPCookieProcessor())

    def call(self, name, **arguments):
        headers = {"content-type": "application/json", "origin": self.site,
                   "idempotency-key": str(uuid.uuid4())}
        request = urllib.request.Request(
            f"{self.site}/_calls/{name}", json.dumps(arguments).encode(), headers)
        return json.loads(self.browser.open(request, timeout=60).read() or "null")

    def timed(self, name, **arguments):
        start = time.monotonic()
        result = self.call(name, **arguments)
        print(f"{name}: {(time.monotonic() - start) * 1000:.0f} ms")
        return result

    def sign_in(self):
        for _ in range(300):
            try:
                self.browser.open(f"{self.site}/healthz", timeout=5)
                break
            except OSError:
                time.sleep(0.1)
        self.call("account/sign_in", email="admin@example.com", password="a-password")


def some_things():
    return [{"id": i, "kind": random.choice(KINDS), "color": random.choice(COLORS), "detail": ""}
            for i in range(random.randint(1, 6))]


def some_day():
    return str(date.today() - timedelta(days=random.randint(2, DAYS)))


def some_tray():
    found = {"date": some_day(), "time": f"{random.randint(0, 23):02}:00"}
    return {"lane": 1, "found": found, "shelf": "", "objects": some_things()}


def some_report():
    period = {"date": some_day(), "from": "12:00", "until": "13:00"}
    return {"period": period, "lane": None, "lines": some_things()}


def best_match(report, trays):
    def looks(things):
        return Counter((thing["kind"], thing["color"]) for thing in things)

    start = (report["period"]["date"], report["period"]["from"])
    wanted = looks(report["lines"])
    return max((sum((wanted & looks(tray["objects"])).values()) for tray in trays
                if (tray["found"]["date"], tray["found"]["time"]) >= start), default=0)


def check(admin):
    trays = [some_tray() for _ in range(TRAYS)]
    with ThreadPoolExecutor(8) as pool:
        numbers = list(pool.map(lambda tray: admin.call("trays/log", details=tray), trays))
    assert sorted(numbers) == list(range(1, TRAYS + 1)), "two trays got one number"

    reports = {}
    for report in [some_report() for _ in range(CLAIMS)]:
        walk_in = {"traveler": "Someone", "contact": "", "report": report}
        reports[admin.call("desk/take_claim", walk_in=walk_in)] = report

    query = {"search": "", "filter": "", "sort": "", "page": 1, "page_size": 25}
    assert admin.timed("tray_list/page", query=query)["total"] == TRAYS
    admin.timed("tray_list/page", query={**query, "search": "black belt"})
    queue = admin.timed("queue/page", pile="to_match", query={**query, "sort": "number"})
    assert queue["to_match"] == CLAIMS
    admin.timed("review/one", number=min(reports), limit=5)
    for row in queue["page"]["rows"]:
        suggested = admin.call("review/one", number=row["number"], limit=1)["suggested"]
        first = suggested[0]["accounted_for"] if suggested else 0
        assert row["best_match"] == first == best_match(reports[row["number"]], trays), row


def main():
    random.seed(1)
    with socket.socket() as probe:
        probe.bind(("127.0.0.1", 0))
        port = probe.getsockname()[1]
    with tempfile.TemporaryDirectory() as folder:
        settings = {"PORT": str(port), "DATA": f"{folder}/data",
                    "ADMIN_EMAIL": "admin@example.com", "ADMIN_PASSWORD": "a-password"}
        server = subprocess.Popen([sys.argv[1]], env={**os.environ, **settings},
                                  stdout=subprocess.DEVNULL, stderr=subprocess.DEVNULL)
        try:
            admin = Admin(port)
            admin.sign_in()
            check(admin)
        finally:
            server.terminate()
            server.wait()


main()
