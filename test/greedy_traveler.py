"""Anyone can join, so one account mustn't be able to fill the server's memory. This one saves the
largest things that it may, by each route, until it's refused."""
import json, pathlib, re, sys, time
from running import Client, Refused, server

MOST_BYTES = 10_000_000

# The server also keeps each save's reply for a day, in case the page asks again.
MOST_SAVES = 12_000

WIDE = "\N{GRINNING FACE}"


def report(lane):
    lines = [{"id": i, "kind": "phone", "color": "black", "detail": WIDE * 200} for i in range(20)]
    period = {"date": "2020-01-01", "from": "07:00", "until": "07:30"}
    return {"period": period, "lane": lane, "lines": lines}


def joined(port, log, name):
    client = Client(port)
    form = {"name": name, "email": f"{name}@example.com", "password": "a-password"}
    client.call("account/join", **form, code=None)
    for _ in range(300):
        mail = re.search(rf'(?s)"{name}@.*?mail: +(\w+-\w+-\w+)', pathlib.Path(log).read_text())
        if mail:
            client.call("account/join", **form, code=mail[1])
            return client
        time.sleep(0.1)
    sys.exit("no code was mailed")


def until_refused(status, most, action):
    for _ in range(most):
        try:
            action()
        except Refused as refusal:
            assert refusal.status == status, refusal
            return
    sys.exit(f"{action.__name__} was accepted {most} times")


with server(sys.argv[1]) as (port, admin, log):
    mal = joined(port, log, "mal")
    kept_open = mal.call("claims/file", report=report(1))

    def file_and_withdraw():
        number = mal.call("claims/file", report=report(1))

        def write():
            mal.call("conversation/write_to_desk", number=number, text=WIDE * 1000)

        until_refused(400, 100, write)
        mal.call("claims/withdraw", number=number, seen="searching")

    def correct():
        mal.call("claims/correct", number=kept_open, change={"was": report(1), "now": report(1)})

    until_refused(400, 100, file_and_withdraw)
    size = len(json.dumps(mal.timed("claims/mine"), ensure_ascii=False).encode())
    assert size < MOST_BYTES, size
    until_refused(429, MOST_SAVES, correct)

    joined(port, log, "ann").call("claims/file", report=report(2))
    admin.call("desk/close", number=kept_open, seen="searching")
