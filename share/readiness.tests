import ./design { CheckCount }
import ./test_designs { answers_of, design_of, every_view, with_checks }

expect obstacle(design_of(["A"])) == "It needs at least two theories."
expect obstacle(design_of(["A..", "RA."])) == "It needs 3 more verdicts."
expect obstacle(design_of(["AR", "AR"])) == "It needs an example that the theories disagree on."
expect obstacle(design_of(["", ""])) == "It needs an example that the theories disagree on."
expect obstacle(design_of(["AR", "AA"])) is none

test "theories are twins only if they agree on every example" {
  groups = twins(design_of(["AR", "AA", "RA", "AR", "RA", "AR"]))
  expect groups.map(group => group.map(it => it.id).join(" ")) == ["t0 t3 t5", "t2 t4"]
}

test "the range of questions is that of every way of judging the examples" (
  rows: List<[Bool; 5]>,
  check_count: CheckCount,
) {
  patterns = rows.map(row => row.map(allows => if allows { "A" } else { "R" }).join(""))
  drawn = with_checks(patterns, check_count)
  counts = every_view().map(views => answers_of(drawn, views).size)
  (fewest, most) = question_range(drawn)
  expect counts.min() == fewest and counts.max() == most
}
