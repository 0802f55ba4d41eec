// A study's design is its theories, its examples, and each theory's verdict on each example.
import json { Json }

pub const max_theories = 20
pub const max_examples = 100

pub table Verdict | label: Str {
  allowed         | "Allowed"
  rejected        | "Rejected"
}

pub type Name = Text where not it.is_blank() and it.char_count() <= 60, "Enter up to 60 characters."

pub type Description = Text where it.char_count() <= 300, "Keep this to 300 characters."

pub type Code = Text where not it.is_blank() and it.char_count() <= 2_000

// `verdicts` is by example id, and has no entry for one that hasn't been recorded yet.
pub data Theory {
  key id: Text,
  name: Name,
  description: Description = "",
  verdicts: Map<Text, Verdict> = Map(),
}

// Participants are shown only the code.
pub data Example { key id: Text, label: Name, code: Code }

pub data Design { theories: List<Theory> = [], examples: List<Example> = [] }

// A study's owner is sent the whole of it.
pub Design is Json

pub fn Theory.says(self, example_id: Str, verdict: Verdict) -> Bool {
  @verdicts.get(example_id) == verdict
}

pub spec fn Design.has_every_verdict(self) -> Bool {
  every theory in @theories {
    every example in @examples { theory.verdicts.has(example.id) }
  }
}
