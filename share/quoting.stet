// How a theory's name is written on the Results tab.
import unicode

// The tab has these words of its own, so a name with one of them could read as another ending.
const own_words: List<Text> = ["none", "tied", "or"]

pub fn written(name: Str) -> Text {
  could_mislead = unicode.words(name).any(word => own_words.has(word.lower_ascii()))
  if could_mislead { "\"{name}\"" } else { name }
}

pub fn either_of(names: [Text]) -> Text { names.map(name => written(name)).join(" or ") }
