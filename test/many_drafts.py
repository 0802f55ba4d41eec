#!/usr/bin/env python3
# One researcher has more drafts than a request may hold in memory, each with the longest
# introduction. Other people's Studies screens still load.
from concurrent.futures import ThreadPoolExecutor
from serving import Client, server_with_admin

DRAFT_COUNT, WRITERS = 20_000, 8


def copy_often(writer):
    for _ in range(DRAFT_COUNT // WRITERS):
        writer.call("studies/duplicate", id=draft)


def studies_screen(person):
    assert person.call("studies/mine") == [] and person.call("handing_over/incoming") == []
    return [(it["id"], it["progress"]) for it in person.call("taking_part/list")]


for name in ["ann", "col"]:
    with server_with_admin(f"{name}@example.com"):
        pass

with server_with_admin("ida@example.com") as ida:
    ida.call("people/set_role", email="ann@example.com", role="participant")
    ida.call("people/set_role", email="col@example.com", role="researcher")
    sample, closed, draft = (ida.call("studies/load_sample") for _ in range(3))
    for id in [sample, closed]:
        ida.call("studies/open", id=id)
    Client("ann@example.com").start(closed)
    ida.call("studies/close", id=closed)

    was = ida.call("studies/one", id=draft)["details"]
    change = {"was": was, "now": was | {"introduction": "😀" * 4_000}}
    ida.call("studies/edit_details", id=draft, change=change)
    with ThreadPoolExecutor(WRITERS) as pool:
        list(pool.map(copy_often, [Client("ida@example.com") for _ in range(WRITERS)]))

    ann, col = Client("ann@example.com"), Client("col@example.com")
    assert studies_screen(ann) == [(closed, "paused"), (sample, "not_started")]
    assert studies_screen(col) == [(sample, "not_started")]
    ann.start(sample)
    for number in [1, 2]:
        ann.call("taking_part/answer", study_id=sample, number=number, verdict="rejected", reason="")

with server_with_admin("ida@example.com"):
    assert studies_screen(Client("ann@example.com")) == [(closed, "paused"), (sample, "finished")]
    assert studies_screen(Client("col@example.com")) == [(sample, "not_started")]
