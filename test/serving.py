# Starts the built server and calls it, for the scripts in this folder and in slow/.
import contextlib, http.client, json, os, subprocess, time, uuid

PASSWORD = "a-long-password"


def connect():
    return http.client.HTTPConnection("127.0.0.1", int(os.environ["PORT"]), timeout=60)


# Each start adds the admin that it names, so nobody needs mail.
@contextlib.contextmanager
def server_with_admin(email):
    settings = {"DATA": "data", "ADMIN_EMAIL": email, "ADMIN_PASSWORD": PASSWORD}
    with open("server.log", "a") as log:
        server = subprocess.Popen([os.environ["PROGRAM"]], env=os.environ | settings, stderr=log)
    try:
        for _ in range(600):
            with contextlib.suppress(OSError):
                probe = connect()
                probe.request("GET", "/healthz")
                if probe.getresponse().status == 200:
                    break
            time.sleep(0.1)
        yield Client(email)
    finally:
        server.terminate()
        server.wait()


class Refused(Exception):
    pass


# With no address, this is a visitor.
class Client:
    def __init__(self, email=None):
        self.connection, self.cookie = connect(), ""
        if email:
            self.call("account/sign_in", email=email, password=PASSWORD)

    def call(self, export, **arguments):
        headers = {
            "content-type": "application/json",
            "cookie": self.cookie,
            "origin": os.environ["URL"],
            "idempotency-key": uuid.uuid4().hex,
        }
        self.connection.request("POST", f"/_calls/{export}", json.dumps(arguments), headers)
        reply = self.connection.getresponse()
        body = reply.read()
        if reply.status != 200:
            raise Refused(f"{export} got {reply.status}: {body}")
        self.cookie = reply.getheader("set-cookie", self.cookie).split(";")[0]
        return json.loads(body) if body else None

    # Reads a study's introduction, and starts it.
    def start(self, study_id):
        details = self.call("taking_part/one", study_id=study_id)["details"]
        self.call("taking_part/start", study_id=study_id, seen=details)

    # Each theory's name and how many people ended at it, with the most first.
    def counts(self, study_id):
        theories = self.call("results/get", study_id=study_id)["theories"]
        return [(it["name"], it["people"]) for it in theories]
