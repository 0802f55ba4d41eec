#!/usr/bin/env python3
# Follows README.md in a clean checkout of the last commit: turns joining off, makes the release, and
# runs a study on it. That takes some minutes, so the gate doesn't run it.
import email, email.policy, os, pathlib, queue, re, socket, socketserver
import subprocess, sys, tempfile, threading

PROJECT = pathlib.Path(__file__).resolve().parent.parent
sys.path.append(str(PROJECT / "test"))
from serving import PASSWORD, Client, Refused, server_with_admin

inbox = queue.Queue()


class MailRelay(socketserver.StreamRequestHandler):
    def handle(self):
        self.wfile.write(b"220 ready\r\n")
        for line in self.rfile:
            if line.startswith(b"DATA"):
                self.wfile.write(b"354 go on\r\n")
                text = b"".join(iter(self.rfile.readline, b".\r\n"))
                inbox.put(email.message_from_bytes(text, policy=email.policy.default))
            self.wfile.write(b"221 bye\r\n" if line.startswith(b"QUIT") else b"250 ok\r\n")


def release_without_joining():
    subprocess.run(["git", "clone", "--quiet", PROJECT, "."], check=True)
    setting = pathlib.Path("share/joining.stet")
    setting.write_text(setting.read_text().replace("join = true", "join = false"))
    subprocess.run(["stet", "release", "--verify", "--target", "x86_64-linux-gnu"], check=True)


def run_a_study(ida):
    stranger = Client()
    try:
        stranger.call("account/join", name="Eve", email="eve@example.com", password=PASSWORD)
        sys.exit("A stranger wasn't refused.")
    except Refused as refusal:
        assert "You need an invitation to join." in str(refusal)

    id = ida.call("studies/load_sample")
    ida.call("studies/open", id=id)
    ida.call("people/invite", name="Ann", email="Ann@example.com", role="participant")
    code = re.search(r"/reset#(\S+)", inbox.get(timeout=30).get_content())[1]
    Client().call("reset/set_password", code=code, password=PASSWORD)

    ann = Client("Ann@example.com")
    ann.start(id)
    for number in [1, 2]:
        ann.call("taking_part/answer", study_id=id, number=number, verdict="rejected", reason="")
    assert ida.counts(id)[0] == ("Strict", 1)


with tempfile.TemporaryDirectory() as folder:
    os.chdir(folder)
    release_without_joining()
    with socket.create_server(("127.0.0.1", 0)) as spare:
        port = spare.getsockname()[1]
    relay = socketserver.ThreadingTCPServer(("127.0.0.1", 0), MailRelay)
    relay.daemon_threads = True
    threading.Thread(target=relay.serve_forever, daemon=True).start()
    os.environ |= {
        "PROGRAM": "out/main",
        "PORT": str(port),
        "URL": f"http://127.0.0.1:{port}",
        "SITE_URL": f"http://127.0.0.1:{port}",
        "SMTP": f"127.0.0.1:{relay.server_address[1]}",
        "MAIL_FROM": "app@example.com",
    }
    with server_with_admin("ida@example.com") as ida:
        run_a_study(ida)
print("The release was built, and only the person who was invited got in.")
