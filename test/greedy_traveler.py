"""Anyone can join, so one account mustn't be able to fill the server's memory. This one saves the
largest claims and messages that it may, until it's refused."""
import json, sys
from running import Refused, joined, server

MOST_BYTES = 10_000_000
WIDE = "\N{GRINNING FACE}"


def report(lane):
    lines = [{"id": i, "kind": "phone", "color": "black", "detail": WIDE * 200} for i in range(20)]
    period = {"date": "2020-01-01", "from": "07:00", "until": "07:30"}
    return {"period": period, "lane": lane, "lines": lines}


def until_refused(action):
    for _ in range(100):
        try:
            action()
        except Refused as refusal:
            assert refusal.status == 400, refusal
            return
    sys.exit(f"{action.__name__} was accepted 100 times")


with server(sys.argv[1]) as (port, admin, log):
    mal = joined(port, log, "mal")
    kept_open = mal.call("claims/file", report=report(1))

    def file_and_withdraw():
        number = mal.call("claims/file", report=report(1))

        def write():
            mal.call("conversation/write_to_desk", number=number, text=WIDE * 1000)

        until_refused(write)
        mal.call("claims/withdraw", number=number, seen="searching")

    until_refused(file_and_withdraw)
    size = len(json.dumps(mal.timed("claims/mine"), ensure_ascii=False).encode())
    assert size < MOST_BYTES, size

    joined(port, log, "ann").call("claims/file", report=report(2))
    admin.call("desk/close", number=kept_open, seen="searching")
