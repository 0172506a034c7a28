"""Fills a server through its real routes, works some of its claims, clears some of its shelves,
and checks To clear and every claim's ranking against plain counting."""
import random, sys
from collections import Counter
from concurrent.futures import ThreadPoolExecutor
from datetime import date, datetime, timedelta
from running import Refused, server

TRAYS, CLAIMS, DAYS = 6000, 500, 90
WORKED_CLAIMS = 200
HOLDING_DAYS = 30
LARGEST_PAGE = 1000

# Each claim is checked this far down its ranking, and every 25th to the end.
USUAL_LIMIT = 20

KINDS = "phone laptop headphones charger watch wallet keys glasses belt hat scarf bag".split()
COLORS = "black black black gray silver white brown red blue green".split()
QUERY = {"search": "", "filter": "", "sort": "", "page": 1, "page_size": 25}


def some_things():
    return [{"id": i, "kind": random.choice(KINDS), "color": random.choice(COLORS),
             "detail": random.choice(["", "A scratch"])} for i in range(random.randint(1, 6))]


def some_day():
    return str(date.today() - timedelta(days=random.randint(2, DAYS)))


def some_tray():
    minute = random.choice([0, 1, 59])  # so that many are at the edge of a time range
    found = {"date": some_day(), "time": f"{random.randint(0, 23):02}:{minute:02}"}
    return {"lane": random.randint(1, 3), "found": found, "shelf": "", "objects": some_things()}


def some_report():
    period = {"date": some_day(), "from": "12:00", "until": "13:00"}
    return {"period": period, "lane": random.choice([None, 1, 2]), "lines": some_things()}


def moment(date, time):
    return datetime.fromisoformat(f"{date}T{time}")


def window(period):
    """From when a tray isn't too early, until when it isn't late."""
    return (moment(period["date"], period["from"]),
            moment(period["date"], period["until"]) + timedelta(hours=1))


def ids(things):
    return sorted(thing["id"] for thing in things)


class Pile:
    """Things that are still in a tray, or still missing, counted by their looks and their kinds."""

    def __init__(self, things):
        self.things = things
        self.looks = Counter((thing["kind"], thing["color"]) for thing in things)
        self.kinds = Counter(thing["kind"] for thing in things)

    def without(self, thing):
        return Pile([other for other in self.things if other != thing])


def in_common(a, b):
    return sum(min(a[key], b[key]) for key in a.keys() & b.keys())


def matches(missing, free):
    """The kind and color of each line that's accounted for, in the claim's order."""
    spare, found = free.looks.copy(), []
    for line in missing.things:
        spare[line["kind"], line["color"]] -= 1
        if spare[line["kind"], line["color"]] >= 0:
            found.append({"kind": line["kind"], "color": line["color"]})
    return found


def matching_objects(missing, free):
    """The id, kind and color of each object that's like a missing thing."""
    return {(it["id"], it["kind"], it["color"]) for it in free.things
            if missing.looks[it["kind"], it["color"]]}


class Desk:
    """The rules in NOTES.md, with no pairing and no index."""

    def __init__(self, trays, reports):
        self.trays, self.reports = trays, reports
        self.found = {n: moment(**tray["found"]) for n, tray in trays.items()}
        self.free = {n: Pile(tray["objects"]) for n, tray in trays.items()}
        self.missing = {n: Pile(report["lines"]) for n, report in reports.items()}
        self.verified = {n: set() for n in reports}
        self.rulings = {n: {} for n in reports}  # each tray's matches, and its free objects, at the time
        self.piles = {n: "to_match" for n in reports}
        self.left = {n: list(tray["objects"]) for n, tray in trays.items()}
        self.disposed = {}
        self.windows = {n: window(report["period"]) for n, report in reports.items()}

    def is_in_time(self, claim, tray):
        return self.windows[claim][0] <= self.found[tray] <= self.windows[claim][1]

    def wanted_by(self, tray):
        return [claim for claim, pile in self.piles.items() if pile != "finished" and (
            tray in self.verified[claim]
            or self.is_in_time(claim, tray) and not self.is_ruled_out(claim, tray)
            and self.missing[claim].kinds & self.free[tray].kinds)]

    def by_time(self, trays):
        return sorted(trays, key=lambda tray: (self.found[tray], tray))

    def to_clear(self, today):
        last_due = date.fromisoformat(today) - timedelta(days=HOLDING_DAYS + 1)
        due = [n for n, found in self.found.items() if found.date() <= last_due and self.left[n]]
        return [(n, self.left[n], self.wanted_by(n)) for n in self.by_time(due)]

    def no_longer_here(self, claim):
        if self.piles[claim] == "finished":
            return []
        trays = self.by_time(tray for tray in self.disposed if self.is_in_time(claim, tray))
        return [(tray, thing) for tray in trays for thing in self.disposed[tray]
                if self.missing[claim].kinds[thing["kind"]]]

    def accounted_for(self, claim, tray):
        return self.missing[claim].looks & self.free[tray].looks

    def is_ruled_out(self, claim, tray):
        if tray not in self.rulings[claim]:
            return False
        covered, was_free = self.rulings[claim][tray]
        missing = self.missing[claim]
        return (not self.accounted_for(claim, tray) - covered
                and matching_objects(missing, self.free[tray]) <= matching_objects(missing, was_free))

    def ranking(self, claim):
        """The number of each suggested tray and how many lines it accounts for, best first."""
        if self.piles[claim] == "finished":
            return []
        (start, late), lane = self.windows[claim], self.reports[claim]["lane"]
        wanted, ranked = self.missing[claim], []
        for number, found in self.found.items():
            if found < start or number in self.verified[claim] or self.is_ruled_out(claim, number):
                continue
            exact = in_common(wanted.looks, self.free[number].looks)
            if exact == 0 and found > late:
                continue
            by_kind = in_common(wanted.kinds, self.free[number].kinds)
            is_other_lane = lane not in (None, self.trays[number]["lane"])
            if by_kind > 0:
                ranked.append((-exact, found > late, -by_kind, is_other_lane, found, number))
        return [(key[-1], -key[0]) for key in sorted(ranked)]


def fill(admin):
    airport = admin.call("airport/about")
    admin.call("airport/set_up", change={"was": airport, "now": {**airport, "time_zone": "UTC"}})
    trays = [some_tray() for _ in range(TRAYS)]
    with ThreadPoolExecutor(8) as pool:
        numbers = list(pool.map(lambda tray: admin.call("trays/log", details=tray), trays))
    assert sorted(numbers) == list(range(1, TRAYS + 1)), "two trays got one number"

    reports = {}
    for report in [some_report() for _ in range(CLAIMS)]:
        walk_in = {"traveler": "Someone", "contact": "", "report": report}
        reports[admin.call("desk/take_claim", walk_in=walk_in)] = report
    return Desk(dict(zip(numbers, trays)), reports)


def work(admin, desk, claim):
    """Takes a claim and its best tray some way along, and says how far. No call may be refused."""
    ranking = desk.ranking(claim)
    if not ranking:
        return None
    tray = ranking[0][0]
    both = {"claim_number": claim, "tray_number": tray}
    proof = next((it for it in desk.free[tray].things if it["detail"]), None)
    plan = random.choice(["undone", "closed", "verified", "returned", "returned"]) if proof \
        else random.choice(["restored", "ruled out", "reworded", "reworded"])
    if not proof:
        missing, free = desk.missing[claim], desk.free[tray]
        shown = [{"object_id": number, "look": {"kind": kind, "color": color}}
                 for number, kind, color in sorted(matching_objects(missing, free))]
        seen = {"covered": matches(missing, free), "shown": shown}
        admin.call("verifying/rule_out", **both, seen=seen)
    else:
        evidence = {"report": desk.reports[claim], "object": proof}
        admin.call("verifying/verify", **both, seen=evidence, method="described")

    if plan == "restored":
        admin.call("verifying/restore", **both)
    elif plan == "undone":
        admin.call("verifying/undo", **both, object_id=proof["id"])
    elif plan == "closed":
        admin.call("desk/close", number=claim, seen="ready")
        desk.piles[claim] = "finished"
    elif proof:
        desk.verified[claim].add(tray)
    else:
        desk.rulings[claim][tray] = (desk.accounted_for(claim, tray), desk.free[tray])

    if plan == "verified":
        desk.free[tray] = desk.free[tray].without(proof)
        desk.piles[claim] = "to_collect"
    elif plan == "returned":
        hand_over(admin, desk, claim, tray, proof)
    elif plan == "reworded":
        add_line(admin, desk, claim, random.choice(desk.free[tray].things))
    return plan


def add_line(admin, desk, claim, thing):
    """Claims one more thing like this one, which brings its tray back if it has one to spare."""
    was = desk.reports[claim]
    now = {**was, "lines": was["lines"] + [{**thing, "id": len(was["lines"])}]}
    admin.call("desk/correct", number=claim, change={"was": was, "now": now})
    desk.reports[claim], desk.missing[claim] = now, Pile(now["lines"])


def hand_over(admin, desk, claim, tray, proof):
    """Releases the verified object and some of the rest, each to any line of its kind."""
    picks = []
    for thing in [it for it in desk.free[tray].things if it == proof or random.random() < 0.5]:
        line = next((it for it in desk.missing[claim].things if it["kind"] == thing["kind"]), None)
        picks.append({"object": thing, "line_id": line and line["id"]})
        desk.free[tray] = desk.free[tray].without(thing)
        desk.left[tray].remove(thing)
        desk.missing[claim] = desk.missing[claim].without(line)
    admin.call("handover/release", claim_number=claim, tray_number=tray, picks=picks)
    if not desk.missing[claim].things:
        desk.piles[claim] = "finished"


def checked_to_clear(admin, desk):
    """Gives each row's tray, what's left in it and the claims that want it."""
    today, rows, total = admin.call("airport/time_now")["date"], [], 1
    while len(rows) < total:
        query = {**QUERY, "page": len(rows) // LARGEST_PAGE + 1, "page_size": LARGEST_PAGE}
        reply = admin.call("to_clear/page", query=query)
        rows += [(row["number"], row["left"], row["wanted_by"]) for row in reply["rows"]]
        total = reply["total"]
    if today != admin.call("airport/time_now")["date"]:  # Midnight has made more of them due.
        return checked_to_clear(admin, desk)
    assert rows == desk.to_clear(today)
    return rows


def clear_shelves(admin, desk):
    """Donates as many trays as a page can have, and one thing from each of some more."""
    rows = checked_to_clear(admin, desk)
    random.shuffle(rows)
    lots = [{"tray_number": tray, "objects": left} for tray, left, claims in rows if not claims]
    dispatch = {"destination": "donated", "reference": "Box 12"}
    for tray, left, _ in [row for row in rows if row[2]]:
        try:
            wanted = {"tray_number": tray, "objects": left}
            admin.call("disposing/clear", lots=[lots[-1], wanted], dispatch=dispatch)
            raise AssertionError(f"tray {tray} was wanted")
        except Refused as refusal:
            assert f"Tray {tray} is wanted" in str(refusal), refusal

    whole = lots[:LARGEST_PAGE]
    parts = [{**lot, "objects": lot["objects"][:1]} for lot in lots[LARGEST_PAGE:LARGEST_PAGE + 200]]
    admin.timed("disposing/clear", lots=whole, dispatch=dispatch)
    for lot in parts:
        admin.call("disposing/dispose", lot=lot, dispatch=dispatch)
    for lot in whole + parts:
        tray = lot["tray_number"]
        desk.disposed[tray] = lot["objects"]
        for thing in lot["objects"]:
            desk.free[tray] = desk.free[tray].without(thing)
            desk.left[tray].remove(thing)

    checked_to_clear(admin, desk)
    cleared = admin.timed("tray_list/page", query={**QUERY, "filter": "holding:cleared"})["total"]
    assert cleared == sum(not desk.left[tray] for tray in desk.disposed)


def queue_rows(admin, pile):
    rows, page = [], 1
    while True:
        reply = admin.call("queue/page", pile=pile, query={**QUERY, "page": page})["page"]
        rows += reply["rows"]
        if len(rows) >= reply["total"]:
            return rows
        page += 1


def check_claim(admin, desk, row):
    claim = row["number"]
    ranking, missing = desk.ranking(claim), desk.missing[claim].things
    limit = TRAYS if claim % 25 == 0 else USUAL_LIMIT
    review = admin.call("review/one", number=claim, limit=limit)
    assert row["best_match"] == (ranking[0][1] if ranking else 0), row
    assert row["missing"] == review["missing"] == missing, row
    assert review["suggested_count"] == len(ranking), claim
    sent = [(tray["number"], tray["accounted_for"]) for tray in review["suggested"]]
    assert sent == ranking[:limit], claim
    assert review["ruled_out"] == [n for n in desk.rulings[claim] if desk.is_ruled_out(claim, n)]
    gone = [(it["tray_number"], it["object"]) for it in review["no_longer_here"]]
    assert gone == desk.no_longer_here(claim), claim
    for tray in review["suggested"]:
        assert tray["was_ruled_out"] == (tray["number"] in desk.rulings[claim]), tray
        shown = tray["comparisons"]
        assert ids(it["object"] for it in shown) == ids(desk.free[tray["number"]].things), tray
        paired = [it["line"] for it in shown if it.get("line")]
        assert ids(paired + tray["absent"]) == ids(missing), tray


def check(admin):
    desk = fill(admin)
    assert admin.timed("tray_list/page", query=QUERY)["total"] == TRAYS
    admin.timed("tray_list/page", query={**QUERY, "search": "black belt"})
    assert admin.timed("queue/page", pile="to_match", query=QUERY)["to_match"] == CLAIMS
    admin.timed("review/one", number=min(desk.reports), limit=5)
    admin.timed("to_clear/page", query=QUERY)

    claims = random.sample(list(desk.reports), WORKED_CLAIMS)
    plans = Counter(work(admin, desk, claim) for claim in claims)
    assert len(plans.keys() - {None}) == 7, f"some kind of work was never done: {plans}"
    assert any(not desk.is_ruled_out(n, tray) for n in claims for tray in desk.rulings[n]), \
        "no tray came back"

    # Once they're reopened, these claims have come too late for some things.
    paused = [claim for claim in desk.reports if claim not in claims][:150]
    for claim in paused:
        admin.call("desk/close", number=claim, seen="searching")
        desk.piles[claim] = "finished"
    clear_shelves(admin, desk)
    for claim in paused:
        admin.call("desk/reopen", number=claim)
        desk.piles[claim] = "to_match"
    assert any(desk.no_longer_here(claim) for claim in paused), "no claim came too late"

    for pile in ["to_match", "to_collect", "finished"]:
        rows = queue_rows(admin, pile)
        expected = [claim for claim, its_pile in desk.piles.items() if its_pile == pile]
        assert sorted(row["number"] for row in rows) == expected, pile
        if pile == "to_match":
            assert rows == sorted(rows, key=lambda row: (-row["best_match"], row["number"]))
        for row in rows:
            check_claim(admin, desk, row)


random.seed(1)
with server(sys.argv[1]) as (_, admin, _):
    check(admin)
