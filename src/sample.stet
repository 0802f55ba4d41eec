// A finished design, for a new researcher to explore.
import ../share/design { Code, Description, Design, Example, Name, Theory }

pub const title = "What counts as a type error?"

table SampleExample | label: Name               | code: Code {
  widening          | "Integer plus decimal"    | "count = 3\nprint(count + 0.5)"
  reassigning       | "Reassigned variable"     | "answer = 42\nanswer = \"forty-two\"\nprint(answer)"
  dead_code         | "Mistake that never runs" | "if false:\n    print(\"ten\" - 1)\nprint(\"done\")"
  digits            | "Digits as a number"      | "age = \"30\"\nprint(age - 1)"
  mixed_list        | "Mixed list"              | "for item in [1, \"two\", 3]:\n    print(item)"
}

pub fn sample_design() -> Design {
  theories = [
    theory("Strict", "Every variable has one type, and nothing is converted.", []),
    theory("Numbers widen", "As strict, but an integer can be used as a decimal.", [:widening]),
    theory("Unions", "A variable may hold several types, but nothing is converted.", [
      :reassigning, :mixed_list,
    ]),
    theory("Flow typing", "Types follow each path through the code, and numbers widen.", [
      :widening, :reassigning, :mixed_list,
    ]),
    theory("Whatever runs", "Only a mistake that would really happen counts.", [
      :widening, :reassigning, :mixed_list, :dead_code,
    ]),
    theory("Convert anything", "A value becomes whatever type is needed.", SampleExample.all),
  ]

  examples = SampleExample.all.map(it => Example { id: it.name, label: it.label, code: it.code })
  Design { theories, examples }
}

fn theory(name: Name, description: Description, allowed: [SampleExample]) -> Theory {
  var built = Theory { id: name.lower_ascii().replace(" ", "_"), name, description }
  for example in SampleExample.all {
    built.verdicts[example.name] = if allowed.has(example) { :allowed } else { :rejected }
  }

  built
}
