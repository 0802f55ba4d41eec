#!/usr/bin/env python3
# Starts on data that was saved when a no-break space made an example new. Ida's open study has two
# examples that differ only by one, and one checking question. Loose allows both, and a theory named
# None rejects both. Ann has allowed both, and Bo has allowed the first.
import pathlib, tarfile
from serving import Client, Refused, server_with_admin

CODES = ["x = 1\nprint(x)", "x = 1\u00a0\nprint(x)"]

with tarfile.open(pathlib.Path(__file__).with_name("look_alikes.tar.gz")) as saved:
    saved.extractall()


def codes(owner, id):
    return [it["code"] for it in owner.call("designing/get", study_id=id)["examples"]]


# Changes an example's label or code. Returns false if that's refused as a repeat.
def edit(owner, id, position, **changes):
    example = owner.call("designing/get", study_id=id)["examples"][position]
    was = {"label": example["label"], "code": example["code"]}
    try:
        change = {"was": was, "now": was | changes}
        owner.call("designing/edit_example", study_id=id, id=example["id"], change=change)
        return True
    except Refused as refusal:
        assert "Another example has the same code." in str(refusal)
        return False


# The study is listed for a newcomer, though it was saved before open studies had an index.
with server_with_admin("cy@example.com") as cy:
    assert [it["progress"] for it in cy.call("taking_part/list")] == ["not_started"]

with server_with_admin("ida@example.com") as ida:
    id = ida.call("studies/mine")[0]["id"]
    assert codes(ida, id) == CODES and ida.counts(id) == [("Loose", 1), ("None", 0)]

    bo = Client("bo@example.com")
    asked = {"number": 2, "code": CODES[1]}
    assert bo.call("taking_part/one", study_id=id)["progress"] == {"asked": asked}
    bo.call("taking_part/answer", study_id=id, number=2, verdict="allowed", reason="")
    assert ida.counts(id) == [("Loose", 2), ("None", 0)]

    # A copy keeps both. It can be opened, and takes a different example, but not a third the same.
    copy = ida.call("studies/duplicate", id=id)
    ida.call("studies/open", id=copy)
    ida.call("studies/close", id=copy)
    ida.call("designing/add_example", study_id=copy, text={"label": "Other", "code": "y = 2"})
    try:
        third = {"label": "Third", "code": "x = 1\u3000\nprint(x)"}
        ida.call("designing/add_example", study_id=copy, text=third)
    except Refused as refusal:
        assert "Another example has the same code." in str(refusal)

with server_with_admin("ida@example.com") as ida:
    assert codes(ida, copy) == CODES + ["y = 2"]

    # In a copy, neither can even be relabeled until their code differs.
    original = ida.call("designing/get", study_id=id)
    mended = ida.call("studies/duplicate", id=id)
    assert not edit(ida, mended, 0, label="New") and not edit(ida, mended, 1, label="New")
    assert edit(ida, mended, 1, code="y = 2") and edit(ida, mended, 0, label="New")
    first, second = original["examples"]
    examples = [first | {"label": "New"}, second | {"code": "y = 2"}]
    assert ida.call("designing/get", study_id=mended) == original | {"examples": examples}
    assert ida.call("designing/get", study_id=id) == original

    # Once it's closed, it's still listed for someone who started it in the previous release.
    ida.call("studies/close", id=id)
    assert [it["id"] for it in Client("ann@example.com").call("taking_part/list")] == [id]
