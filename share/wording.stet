// How the Results tab words a theory's name, a group of names, and where someone ended.
import unicode

// The tab has these words of its own, so a name with one of them could read as another ending.
const own_words: List<Text> = ["none", "tied", "or"]

pub fn written(name: Str) -> Text {
  could_mislead = unicode.words(name).any(word => own_words.has(word.lower_ascii()))
  if could_mislead { "\"{name}\"" } else { name }
}

// The page uses this directly where it draws each name in bold.
pub const between_names = " or "

pub fn either_of(names: [Text]) -> Text { names.map(name => written(name)).join(between_names) }

pub fn tied(names: [Text]) -> Text { "Tied ({either_of(names)})" }

pub fn at_none(checked_against: [Text]) -> Text {
  // No participant gets here, since only a check can rule out the last theory. But the counts are
  // proved for any answers at all, so even those that nobody could give have an ending.
  if checked_against.is_empty() { return "None" }
  "None (checked against {either_of(checked_against)})"
}
