#!/usr/bin/env python3
# Starts on data that was saved before there were checks. It has Ida's open sample study, in which
# Ann ended at Strict, Bo ended at Unions, and Cy has rejected the first example.
import pathlib, tarfile
from serving import Client, server_with_admin

UNCHOSEN = [(name, 0) for name in ["Numbers widen", "Flow typing", "Whatever runs", "Convert anything"]]

with tarfile.open(pathlib.Path(__file__).with_name("before_checks.tar.gz")) as saved:
    saved.extractall()

with server_with_admin("ida@example.com") as ida:
    id = ida.call("studies/mine")[0]["id"]
    assert ida.call("designing/get", study_id=id)["check_count"] == 0
    results = ida.call("results/get", study_id=id)
    assert ida.counts(id) == [("Strict", 1), ("Unions", 1)] + UNCHOSEN and results["at_none"] == 0
    assert [it["ended_at"] for it in results["participants"]] == ["Strict", "Unions", ""]
    assert [it.get("check") for it in ida.call("results/answers", study_id=id)] == [None] * 5

    ann, bo, cy = (Client(f"{name}@example.com") for name in ["ann", "bo", "cy"])
    cy.call("taking_part/answer", study_id=id, number=2, verdict="rejected", reason="")
    for person in [ann, bo, cy]:
        assert person.call("taking_part/one", study_id=id)["progress"] == "finished"
    assert ida.counts(id) == [("Strict", 2), ("Unions", 1)] + UNCHOSEN

# A study from before there were offers has none, and can be handed over.
with server_with_admin("col@example.com") as col:
    ida = Client("ida@example.com")
    assert ida.call("studies/one", id=id).get("offered_to") is None
    ida.call("handing_over/offer", study_id=id, email="col@example.com")

with server_with_admin("col@example.com") as col:
    [offer] = col.call("handing_over/incoming")
    col.call("handing_over/accept", seen=offer)
    assert col.counts(id) == [("Strict", 2), ("Unions", 1)] + UNCHOSEN
