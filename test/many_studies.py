#!/usr/bin/env python3
# Disables a researcher who has more open studies than a request may write, or hold in memory, by
# default. Each has the longest title and introduction.
from serving import Client, server_with_admin

STUDY_COUNT = 17_000

with server_with_admin("ida@example.com") as ida:
    original = ida.call("studies/load_sample")
    change = {
        "was": ida.call("studies/one", id=original)["details"],
        "now": {"title": "😀" * 100, "introduction": "😀" * 4_000},
    }
    ida.call("studies/edit_details", id=original, change=change)
    copies = [ida.call("studies/duplicate", id=original) for _ in range(STUDY_COUNT)]
    for id in copies:
        ida.call("studies/open", id=id)

with server_with_admin("admin@example.com") as admin:
    admin.call("people/set_disabled", email="ida@example.com", is_disabled=True)

with server_with_admin("admin@example.com") as admin:
    admin.call("people/set_disabled", email="ida@example.com", is_disabled=False)
    ida = Client("ida@example.com")
    for id in copies:
        assert ida.call("studies/one", id=id)["status"] == "draft", f"{id} is still open"
