import ./test_designs { design_of }

fn said(example_id: Str, verdict: Verdict) -> Answer { Answer { example_id, verdict } }

test "the most even split is asked first, and is worked out afresh for the survivors" {
  four = design_of(["AAAA", "ARAA", "ARRA", "ARRR"])
  expect next_example(four, [])?.id == "e2"
  expect next_example(four, [said("e2", :allowed)])?.id == "e1"
  expect next_example(four, [said("e2", :rejected)])?.id == "e3"
}

test "of two equally even splits, the earlier example is asked" {
  expect next_example(design_of(["AAR", "ARA", "ARA"]), [])?.id == "e1"
}

test "one mismatch rules a theory out, however many answers it matches" {
  answers = [said("e0", :allowed), said("e1", :allowed), said("e2", :allowed)]
  expect survivors(design_of(["RAA", "AAA", "AAR"]), answers).map(it => it.id) == ["t1"]
}

test "questioning stops with examples left over if the survivors agree on them all" {
  twins = design_of(["AAR", "AAR", "RRA"])
  answers = [said("e0", :allowed)]
  expect next_example(twins, answers) is none
  expect survivors(twins, answers).map(it => it.id) == ["t0", "t1"]
}

expect next_example(Design {}, []) is none
expect next_example(design_of(["AR"]), []) is none
expect next_example(design_of(["A", "."]), []) is none

test "someone who follows a theory ends with just it and its twins" (rows: List<[Bool; 5]>) {
  patterns = rows.map(row => row.map(allows => if allows { "A" } else { "R" }).join(""))
  drawn = design_of(patterns)
  for i, followed in drawn.theories {
    var answers = List<Answer>()
    while next_example(drawn, answers) is some(example) {
      expect answers.all(it => it.example_id != example.id)
      answers.push(said(example.id, followed.verdicts.get(example.id) else panic("it's complete")))
    }

    left = survivors(drawn, answers)
    expect left.has(followed) and left.size == patterns.count(it => it == patterns[i])
  }
}
