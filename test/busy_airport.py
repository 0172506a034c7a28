"""Fills a server through its real routes, works some of its claims, and checks every claim's
ranking against plain counting."""
import random, sys
from collections import Counter
from concurrent.futures import ThreadPoolExecutor
from datetime import date, datetime, timedelta
from running import server

TRAYS, CLAIMS, DAYS = 6000, 500, 90
WORKED_CLAIMS = 200

# Each claim is checked this far down its ranking, and every 25th to the end.
USUAL_LIMIT = 20

KINDS = "phone laptop headphones charger watch wallet keys glasses belt hat scarf bag".split()
COLORS = "black black black gray silver white brown red blue green".split()
QUERY = {"search": "", "filter": "", "sort": "", "page": 1, "page_size": 25}


def some_things():
    return [{"id": i, "kind": random.choice(KINDS), "color": random.choice(COLORS),
             "detail": random.choice(["", "A scratch"])} for i in range(random.randint(1, 6))]


def some_day():
    return str(date.today() - timedelta(days=random.randint(2, DAYS)))


def some_tray():
    minute = random.choice([0, 1, 59])  # so that many are at the edge of a time range
    found = {"date": some_day(), "time": f"{random.randint(0, 23):02}:{minute:02}"}
    return {"lane": random.randint(1, 3), "found": found, "shelf": "", "objects": some_things()}


def some_report():
    period = {"date": some_day(), "from": "12:00", "until": "13:00"}
    return {"period": period, "lane": random.choice([None, 1, 2]), "lines": some_things()}


def moment(date, time):
    return datetime.fromisoformat(f"{date}T{time}")


def ids(things):
    return sorted(thing["id"] for thing in things)


class Pile:
    """Things that are still in a tray, or still missing, counted by their looks and their kinds."""

    def __init__(self, things):
        self.things = things
        self.looks = Counter((thing["kind"], thing["color"]) for thing in things)
        self.kinds = Counter(thing["kind"] for thing in things)

    def without(self, thing):
        return Pile([other for other in self.things if other != thing])


def in_common(a, b):
    return sum(min(a[key], b[key]) for key in a.keys() & b.keys())


def matches(missing, free):
    """The kind and color of each line that's accounted for, in the claim's order."""
    spare, found = free.looks.copy(), []
    for line in missing.things:
        spare[line["kind"], line["color"]] -= 1
        if spare[line["kind"], line["color"]] >= 0:
            found.append({"kind": line["kind"], "color": line["color"]})
    return found


class Desk:
    """The rules in NOTES.md, with no pairing and no index."""

    def __init__(self, trays, reports):
        self.trays, self.reports = trays, reports
        self.found = {n: moment(**tray["found"]) for n, tray in trays.items()}
        self.free = {n: Pile(tray["objects"]) for n, tray in trays.items()}
        self.missing = {n: Pile(report["lines"]) for n, report in reports.items()}
        self.verified = {n: set() for n in reports}
        self.rulings = {n: {} for n in reports}  # what each tray accounted for when it was ruled out
        self.piles = {n: "to_match" for n in reports}

    def accounted_for(self, claim, tray):
        return self.missing[claim].looks & self.free[tray].looks

    def is_ruled_out(self, claim, tray):
        rulings = self.rulings[claim]
        return tray in rulings and not self.accounted_for(claim, tray) - rulings[tray]

    def ranking(self, claim):
        """The number of each suggested tray and how many lines it accounts for, best first."""
        if self.piles[claim] == "finished":
            return []
        period, lane = self.reports[claim]["period"], self.reports[claim]["lane"]
        start = moment(period["date"], period["from"])
        late = moment(period["date"], period["until"]) + timedelta(hours=1)
        wanted, ranked = self.missing[claim], []
        for number, found in self.found.items():
            if found < start or number in self.verified[claim] or self.is_ruled_out(claim, number):
                continue
            exact = in_common(wanted.looks, self.free[number].looks)
            if exact == 0 and found > late:
                continue
            by_kind = in_common(wanted.kinds, self.free[number].kinds)
            is_other_lane = lane not in (None, self.trays[number]["lane"])
            if by_kind > 0:
                ranked.append((-exact, found > late, -by_kind, is_other_lane, found, number))
        return [(key[-1], -key[0]) for key in sorted(ranked)]


def fill(admin):
    airport = admin.call("airport/about")
    admin.call("airport/set_up", change={"was": airport, "now": {**airport, "time_zone": "UTC"}})
    trays = [some_tray() for _ in range(TRAYS)]
    with ThreadPoolExecutor(8) as pool:
        numbers = list(pool.map(lambda tray: admin.call("trays/log", details=tray), trays))
    assert sorted(numbers) == list(range(1, TRAYS + 1)), "two trays got one number"

    reports = {}
    for report in [some_report() for _ in range(CLAIMS)]:
        walk_in = {"traveler": "Someone", "contact": "", "report": report}
        reports[admin.call("desk/take_claim", walk_in=walk_in)] = report
    return Desk(dict(zip(numbers, trays)), reports)


def work(admin, desk, claim):
    """Takes a claim and its best tray some way along, and says how far. No call may be refused."""
    ranking = desk.ranking(claim)
    if not ranking:
        return None
    tray = ranking[0][0]
    both = {"claim_number": claim, "tray_number": tray}
    proof = next((it for it in desk.free[tray].things if it["detail"]), None)
    plan = random.choice(["undone", "closed", "verified", "returned", "returned"]) if proof \
        else random.choice(["restored", "ruled out", "reworded", "reworded"])
    if not proof:
        seen = matches(desk.missing[claim], desk.free[tray])
        admin.call("verifying/rule_out", **both, seen=seen)
    else:
        evidence = {"report": desk.reports[claim], "object": proof}
        admin.call("verifying/verify", **both, seen=evidence, method="described")

    if plan == "restored":
        admin.call("verifying/restore", **both)
    elif plan == "undone":
        admin.call("verifying/undo", **both, object_id=proof["id"])
    elif plan == "closed":
        admin.call("desk/close", number=claim, seen="ready")
        desk.piles[claim] = "finished"
    elif proof:
        desk.verified[claim].add(tray)
    else:
        desk.rulings[claim][tray] = desk.accounted_for(claim, tray)

    if plan == "verified":
        desk.free[tray] = desk.free[tray].without(proof)
        desk.piles[claim] = "to_collect"
    elif plan == "returned":
        hand_over(admin, desk, claim, tray, proof)
    elif plan == "reworded":
        add_line(admin, desk, claim, random.choice(desk.free[tray].things))
    return plan


def add_line(admin, desk, claim, thing):
    """Claims one more thing like this one, which brings its tray back if it has one to spare."""
    was = desk.reports[claim]
    now = {**was, "lines": was["lines"] + [{**thing, "id": len(was["lines"])}]}
    admin.call("desk/correct", number=claim, change={"was": was, "now": now})
    desk.reports[claim], desk.missing[claim] = now, Pile(now["lines"])


def hand_over(admin, desk, claim, tray, proof):
    """Releases the verified object and some of the rest, each to any line of its kind."""
    picks = []
    for thing in [it for it in desk.free[tray].things if it == proof or random.random() < 0.5]:
        line = next((it for it in desk.missing[claim].things if it["kind"] == thing["kind"]), None)
        picks.append({"object": thing, "line_id": line and line["id"]})
        desk.free[tray] = desk.free[tray].without(thing)
        desk.missing[claim] = desk.missing[claim].without(line)
    admin.call("handover/release", claim_number=claim, tray_number=tray, picks=picks)
    if not desk.missing[claim].things:
        desk.piles[claim] = "finished"


def queue_rows(admin, pile):
    rows, page = [], 1
    while True:
        reply = admin.call("queue/page", pile=pile, query={**QUERY, "page": page})["page"]
        rows += reply["rows"]
        if len(rows) >= reply["total"]:
            return rows
        page += 1


def check_claim(admin, desk, row):
    claim = row["number"]
    ranking, missing = desk.ranking(claim), desk.missing[claim].things
    limit = TRAYS if claim % 25 == 0 else USUAL_LIMIT
    review = admin.call("review/one", number=claim, limit=limit)
    assert row["best_match"] == (ranking[0][1] if ranking else 0), row
    assert row["missing"] == review["missing"] == missing, row
    assert review["suggested_count"] == len(ranking), claim
    sent = [(tray["number"], tray["accounted_for"]) for tray in review["suggested"]]
    assert sent == ranking[:limit], claim
    assert review["ruled_out"] == [n for n in desk.rulings[claim] if desk.is_ruled_out(claim, n)]
    for tray in review["suggested"]:
        assert tray["was_ruled_out"] == (tray["number"] in desk.rulings[claim]), tray
        shown = tray["comparisons"]
        assert ids(it["object"] for it in shown) == ids(desk.free[tray["number"]].things), tray
        paired = [it["line"] for it in shown if it.get("line")]
        assert ids(paired + tray["absent"]) == ids(missing), tray


def check(admin):
    desk = fill(admin)
    assert admin.timed("tray_list/page", query=QUERY)["total"] == TRAYS
    admin.timed("tray_list/page", query={**QUERY, "search": "black belt"})
    assert admin.timed("queue/page", pile="to_match", query=QUERY)["to_match"] == CLAIMS
    admin.timed("review/one", number=min(desk.reports), limit=5)

    claims = random.sample(list(desk.reports), WORKED_CLAIMS)
    plans = Counter(work(admin, desk, claim) for claim in claims)
    assert len(plans.keys() - {None}) == 7, f"some kind of work was never done: {plans}"
    assert any(not desk.is_ruled_out(n, tray) for n in claims for tray in desk.rulings[n]), \
        "no tray came back"

    for pile in ["to_match", "to_collect", "finished"]:
        rows = queue_rows(admin, pile)
        expected = [claim for claim, its_pile in desk.piles.items() if its_pile == pile]
        assert sorted(row["number"] for row in rows) == expected, pile
        if pile == "to_match":
            assert rows == sorted(rows, key=lambda row: (-row["best_match"], row["number"]))
        for row in rows:
            check_claim(admin, desk, row)


random.seed(1)
with server(sys.argv[1]) as (_, admin, _):
    check(admin)
