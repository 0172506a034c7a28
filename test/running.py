"""Starts the built server, and calls it as a page would."""
import contextlib, json, os, pathlib, re, socket, subprocess, sys, tempfile, time
import urllib.error, urllib.request, uuid


class Refused(Exception):
    def __init__(self, name, reply):
        super().__init__(f"{name} was refused: {reply.read().decode()}")
        self.status = reply.code


class Client:
    def __init__(self, port):
        self.site = f"http://127.0.0.1:{port}"
        self.browser = urllib.request.build_opener(
            urllib.request.ProxyHandler({}), urllib.request.HTTPCookieProcessor())

    def call(self, name, /, **arguments):
        headers = {"content-type": "application/json", "origin": self.site,
                   "idempotency-key": str(uuid.uuid4())}
        request = urllib.request.Request(
            f"{self.site}/_calls/{name}", json.dumps(arguments).encode(), headers)
        try:
            return json.loads(self.browser.open(request, timeout=60).read() or "null")
        except urllib.error.HTTPError as reply:
            raise Refused(name, reply) from None

    def timed(self, name, **arguments):
        start = time.monotonic()
        result = self.call(name, **arguments)
        print(f"{name}: {(time.monotonic() - start) * 1000:.0f} ms")
        return result


def joined(port, log, name):
    client = Client(port)
    form = {"name": name, "email": f"{name}@example.com", "password": "a-password"}
    client.call("account/join", **form, code=None)
    for _ in range(300):
        mail = re.search(rf'(?s)"{name}@.*?mail: +(\w+-\w+-\w+)', pathlib.Path(log).read_text())
        if mail:
            client.call("account/join", **form, code=mail[1])
            return client
        time.sleep(0.1)
    sys.exit("no code was mailed")


@contextlib.contextmanager
def server(program):
    """Gives its port, a client that's signed in as the admin, and its log, which has its mail."""
    with socket.socket() as probe:
        probe.bind(("127.0.0.1", 0))
        port = probe.getsockname()[1]
    with tempfile.TemporaryDirectory() as folder, open(f"{folder}/log", "w") as log:
        settings = {"PORT": str(port), "DATA": f"{folder}/data", "SMTP": "log",
                    "ADMIN_EMAIL": "admin@example.com", "ADMIN_PASSWORD": "a-password"}
        process = subprocess.Popen(
            [program], env={**os.environ, **settings}, stdout=log, stderr=log)
        try:
            admin = Client(port)
            for _ in range(300):
                try:
                    admin.browser.open(f"{admin.site}/healthz", timeout=5)
                    break
                except OSError:
                    time.sleep(0.1)
            admin.call("account/sign_in", email="admin@example.com", password="a-password")
            yield port, admin, log.name
        finally:
            process.terminate()
            process.wait()
