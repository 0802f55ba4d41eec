// Builds a design from a row for each theory, such as "AR.". Its letters say whether that theory
// allows or rejects each example, and a dot is a verdict that's missing. The theories are t0, t1
// and so on, and the examples are e0, e1 and so on.
pub fn design_of(rows: [Text]) -> Design {
  var built = Design {}
  for i in 0..(rows.first()?.size else 0) {
    built.examples.push(Example { id: "e{i}", label: "e{i}", code: "code {i}" })
  }

  for i, row in rows {
    var theory = Theory { id: "t{i}", name: "t{i}" }
    for j, letter in row.bytes {
      if letter != '.' {
        theory.verdicts["e{j}"] = if letter == 'A' { :allowed } else { :rejected }
      }
    }

    built.theories.push(theory)
  }

  built
}
