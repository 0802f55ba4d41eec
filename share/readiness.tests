import ./design { design_of }

expect obstacle(design_of(["A"])) == "It needs at least two theories."
expect obstacle(design_of(["A..", "RA."])) == "It needs 3 more verdicts."
expect obstacle(design_of(["AR", "AR"])) == "It needs an example that the theories disagree on."
expect obstacle(design_of(["", ""])) == "It needs an example that the theories disagree on."
expect obstacle(design_of(["AR", "AA"])) is none

test "theories are twins only if they agree on every example" {
  groups = twins(design_of(["AR", "AA", "RA", "AR", "RA", "AR"]))
  expect groups.map(group => group.map(it => it.id).join(" ")) == ["t0 t3 t5", "t2 t4"]
}
