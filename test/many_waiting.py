"""Verifies many full trays for one full claim, returns things from some, and checks "Waiting for
you" against plain counting after each step."""
import random, sys
from collections import Counter
from running import joined, server

TRAYS, MOST_THINGS = 500, 20
KINDS, COLORS = ["phone", "belt", "hat"], ["black", "red"]


def look(thing):
    return thing["kind"], thing["color"]


def expected(missing, trays):
    spare, listed = Counter(look(it) for objects in trays.values() for it in objects), []
    for line in missing:
        spare[look(line)] -= 1
        if spare[look(line)] >= 0:
            listed.append(look(line))
    return listed


def some_thing(id, kinds):
    return {"id": id, "kind": random.choice(kinds), "color": random.choice(COLORS), "detail": "Old"}


def some_objects(lines, matching):
    """The first looks like a line. Up to `matching` more may too, and the rest are companions."""
    return [{**random.choice(lines), "id": 0}] + [
        some_thing(id, KINDS if id <= matching else ["toy"]) for id in range(1, MOST_THINGS)]


random.seed(1)
with server(sys.argv[1]) as (port, admin, log):
    airport = admin.call("airport/about")
    admin.call("airport/set_up", change={"was": airport, "now": {**airport, "time_zone": "UTC"}})
    ann, missing = joined(port, log, "ann"), [some_thing(id, KINDS) for id in range(MOST_THINGS)]
    period = {"date": "2020-01-01", "from": "07:00", "until": "07:30"}
    report = {"period": period, "lane": None, "lines": list(missing)}
    claim, waiting, sizes = ann.call("claims/file", report=report), {}, set()

    def check():
        listed = [look(it) for it in ann.call("claims/one", number=claim)["waiting"]]
        assert listed == expected(missing, waiting), listed
        sizes.add(len(listed))

    for count in range(TRAYS):
        # The early trays account for little, so that the list grows slowly.
        objects = some_objects(missing, matching=count // 10)
        found = {"date": "2020-01-01", "time": "07:15"}
        tray = admin.call(
            "trays/log", details={"lane": 1, "found": found, "shelf": "", "objects": objects})
        both = {"claim_number": claim, "tray_number": tray}
        evidence = {"report": report, "object": objects[0]}
        admin.call("verifying/verify", **both, seen=evidence, method="described")
        waiting[tray] = objects
        check()

        if count in (3, 8, TRAYS - 1):
            line = random.choice([it for it in missing if it["kind"] == objects[0]["kind"]])
            picks = [{"object": objects[0], "line_id": line["id"]}]
            admin.call("handover/release", **both, picks=picks)
            missing.remove(line)
            del waiting[tray]
            check()

    assert len(sizes) > 10, f"the list hardly varied: {sizes}"
    ann.timed("claims/one", number=claim)
    ann.timed("claims/mine")
