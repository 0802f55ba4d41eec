// A study's design is its theories, its examples, each theory's verdict on each example, and how
// many checking questions it asks.
import json { Json }
import unicode

pub const max_theories = 20
pub const max_examples = 100

pub table Verdict | label: Str {
  allowed         | "Allowed"
  rejected        | "Rejected"
}

pub type Name = Text where not it.is_blank() and it.char_count() <= 60, "Enter up to 60 characters."

pub type Description = Text where it.char_count() <= 300, "Keep this to 300 characters."

pub type Code = Text where not it.is_blank() and it.char_count() <= 2_000

pub type CheckCount = Int where 0 <= it <= 10, "Enter a whole number from 0 to 10."

// `verdicts` is by example id, and has no entry for one that hasn't been recorded yet.
pub data Theory {
  key id: Text,
  name: Name,
  description: Description = "",
  verdicts: Map<Text, Verdict> = Map(),
}

// Participants are shown only the code.
pub data Example { key id: Text, label: Name, code: Code }

pub data Design {
  theories: List<Theory> = [],
  examples: List<Example> = [],
  check_count: CheckCount = 0,
}

// A study's owner is sent the whole of it.
pub Design is Json

pub fn Theory.says(self, example_id: Str, verdict: Verdict) -> Bool {
  @verdicts.get(example_id) == verdict
}

pub fn Design.label_of(self, example_id: Str) -> Text {
  example = @examples.first_where(it => it.id == example_id)
    else panic("a frozen design keeps its examples")
  example.label
}

// ## Repeats
// To a participant, the same code under a second label would be a repeated example. There are two
// tests of that. `code_key` is the rule, which every new or edited example has to pass.
// `has_no_repeats` is weaker, and every saved design has to pass it.

// Two examples have the same code if this is the same. It leaves out what doesn't show on the page.
pub fn code_key(code: Str) -> Text {
  var plain = ""
  for char in code.chars {
    if char is '\u{200b}' | '\u{2060}' | '\u{feff}' { continue }
    plain.push_char(if unicode.category(char) is :space_separator { ' ' } else { char })
  }

  composed = unicode.nfc(unicode.trim(plain))
  composed.lines().map(line => line.trim_end().replace("\t", "    ")).join("\n")
}

// Verdicts and answers are kept by id, and the counts by name. This only trims the code, and
// mustn't use `code_key`. Earlier releases saved examples that have the same key, and the server
// doesn't start if a saved design fails this, even one that's frozen and so can't be mended.
pub fn Design.has_no_repeats(self) -> Bool {
  claim result == @is_distinct()

  all_differ(@theories.map(it => it.id))
    and all_differ(@theories.map(it => unicode.name_key(it.name)))
    and all_differ(@examples.map(it => it.id))
    and all_differ(@examples.map(it => unicode.name_key(it.label)))
    and all_differ(@examples.map(it => Text(unicode.trim(it.code))))
}

fn all_differ(texts: [Text]) -> Bool {
  claim result == every i, a in texts {
    every b in texts[..i] { a != b }
  }

  var seen = Set<Text>()
  for text in texts {
    if not seen.add(text) { return false }
  }

  true
}

// ## For claims

pub spec fn Design.is_distinct(self) -> Bool {
  theories_differ = every i, a in @theories {
    every j, b in @theories {
      i == j or (a.id != b.id and unicode.name_key(a.name) != unicode.name_key(b.name))
    }
  }

  theories_differ and every i, a in @examples {
    every j, b in @examples {
      i == j
        or (a.id != b.id
          and unicode.name_key(a.label) != unicode.name_key(b.label)
          and unicode.trim(a.code) != unicode.trim(b.code))
    }
  }
}

pub spec fn Design.has_every_verdict(self) -> Bool {
  every theory in @theories {
    every example in @examples { theory.verdicts.has(example.id) }
  }
}
