#!/usr/bin/env python3
# Disables a researcher who has more open studies than a request may write, or hold in memory, by
# default. Each has the longest title and introduction.
import contextlib, http.client, json, os, subprocess, time, uuid

STUDY_COUNT = 17_000
PASSWORD = "a-long-password"


def connect():
    return http.client.HTTPConnection("127.0.0.1", int(os.environ["PORT"]), timeout=60)


# Each start adds the admin that it names, so nobody needs mail.
@contextlib.contextmanager
def server_with_admin(email):
    settings = {"DATA": "data", "ADMIN_EMAIL": email, "ADMIN_PASSWORD": PASSWORD}
    with open("server.log", "a") as log:
        server = subprocess.Popen([os.environ["PROGRAM"]], env=os.environ | settings, stderr=log)
    try:
        for _ in range(600):
            with contextlib.suppress(OSError):
                probe = connect()
                probe.request("GET", "/healthz")
                if probe.getresponse().status == 200:
                    break
            time.sleep(0.1)
        yield Client(email)
    finally:
        server.terminate()
        server.wait()


class Client:
    def __init__(self, email):
        self.connection, self.cookie = connect(), ""
        self.call("account/sign_in", email=email, password=PASSWORD)

    def call(self, export, **arguments):
        headers = {
            "content-type": "application/json",
            "cookie": self.cookie,
            "origin": os.environ["URL"],
            "idempotency-key": uuid.uuid4().hex,
        }
        self.connection.request("POST", f"/_calls/{export}", json.dumps(arguments), headers)
        reply = self.connection.getresponse()
        body = reply.read()
        assert reply.status == 200, f"{export} got {reply.status}: {body}"
        self.cookie = reply.getheader("set-cookie", self.cookie).split(";")[0]
        return json.loads(body) if body else None


with server_with_admin("ida@example.com") as ida:
    original = ida.call("studies/load_sample")
    change = {
        "was": ida.call("studies/one", id=original)["details"],
        "now": {"title": "😀" * 100, "introduction": "😀" * 4_000},
    }
    ida.call("studies/edit_details", id=original, change=change)
    copies = [ida.call("studies/duplicate", id=original) for _ in range(STUDY_COUNT)]
    for id in copies:
        ida.call("studies/open", id=id)

with server_with_admin("admin@example.com") as admin:
    admin.call("people/set_disabled", email="ida@example.com", is_disabled=True)

with server_with_admin("admin@example.com") as admin:
    admin.call("people/set_disabled", email="ida@example.com", is_disabled=False)
    ida = Client("ida@example.com")
    for id in copies:
        assert ida.call("studies/one", id=id)["status"] == "draft", f"{id} is still open"
