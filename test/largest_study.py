#!/usr/bin/env python3
# Takes people through a study with the most theories, examples and checks, and the longest text.
# Each theory allows just one example, so whoever rejects everything is asked as much as anyone can be.
import sys
from serving import Client, server_with_admin

PEOPLE = int(sys.argv[1]) if len(sys.argv) > 1 else 4


def longest(number, size):
    return f"{number:02}".ljust(size, "😀")


with server_with_admin("ida@example.com") as ida:
    id = ida.call("studies/create", title="Largest")
    for i in range(20):
        text = {"name": longest(i, 60), "description": longest(i, 300)}
        ida.call("designing/add_theory", study_id=id, text=text)
    for i in range(100):
        text = {"label": longest(i, 60), "code": longest(i, 2_000)}
        ida.call("designing/add_example", study_id=id, text=text)
    design = ida.call("designing/get", study_id=id)
    for i, theory in enumerate(design["theories"]):
        for j, example in enumerate(design["examples"]):
            cell = {"study_id": id, "theory_id": theory["id"], "example_id": example["id"]}
            ida.call("designing/set_verdict", cell=cell, verdict="allowed" if i == j else "rejected")
    ida.call("designing/set_check_count", study_id=id, change={"was": 0, "now": 10})
    ida.call("studies/open", id=id)

# Nineteen rejections leave the last theory. Its first check is the example that only it allows, and
# every other person rejects that too.
for i in range(PEOPLE):
    with server_with_admin(f"p{i}@example.com") as person:
        person.start(id)
        for number in range(1, 30):
            asked = {"number": number, "code": longest(number - 1, 2_000)}
            assert person.call("taking_part/one", study_id=id)["progress"] == {"asked": asked}
            verdict = "allowed" if number == 20 and i % 2 == 0 else "rejected"
            answer = {"number": number, "verdict": verdict, "reason": longest(i, 500)}
            person.call("taking_part/answer", study_id=id, **answer)
        assert person.call("taking_part/one", study_id=id)["progress"] == "finished"

with server_with_admin("ida@example.com") as ida:
    results, dissenters = ida.call("results/get", study_id=id), PEOPLE // 2
    assert results["at_none"] == dissenters
    assert [it["checks"] for it in results["participants"][:2]] == ["10 of 10", "9 of 10"]
    [group] = results["held_up"]
    assert group["names"] == [longest(19, 60)]
    assert (group["checked"], group["agreed"]) == (PEOPLE, PEOPLE - dissenters)
    assert [it["disagreed"] for it in group["examples"]] == [dissenters] + [0] * 9
    answers = ida.call("results/answers", study_id=id)
    marks = [it.get("check") for it in answers]
    assert len(marks) == 29 * PEOPLE and marks.count("disagrees") == dissenters
    design = ida.call("designing/get", study_id=id)

# Handing it over changes none of that.
with server_with_admin("col@example.com") as col:
    Client("ida@example.com").call("handing_over/offer", study_id=id, email="col@example.com")
    [offer] = col.call("handing_over/incoming")
    col.call("handing_over/accept", seen=offer)

with server_with_admin("col@example.com") as col:
    assert col.call("designing/get", study_id=id) == design
    assert col.call("results/get", study_id=id) == results
    assert col.call("results/answers", study_id=id) == answers
