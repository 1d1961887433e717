// Sentences whose variables, levels and baselines can each be drawn in their own way.

pub type Tone = plain | variable | level | baseline
pub data Phrase { text: Text, tone: Tone, variable: Int? = none }
pub data Prose { phrases: List<Phrase> = [] }

// `variable` is the one that the word belongs to, which gives it its color.
pub fn word(text: Str, tone: Tone, variable: Int? = none) -> Prose {
  Prose { phrases: [Phrase { text, tone, variable }] }
}

// Puts one of `parts` in place of each underscore.
pub fn fill(template: Literal, parts: [Prose]) -> Prose {
  pieces = "{template}".split_text("_").map(piece => Phrase { text: piece, tone: :plain })
  var phrases = List<Phrase>()
  for index, piece in pieces {
    if index > 0 { phrases.extend(parts[index - 1].phrases) }
    if not piece.text.is_empty() { phrases.push(piece) }
  }

  Prose { phrases }
}

// Joins items as in "a, b and c".
pub fn listed(items: [Prose]) -> Prose {
  var phrases = List<Phrase>()
  for index, item in items {
    joint = if index == items.size - 1 { " and " } else { ", " }
    if index > 0 { phrases.push(Phrase { text: joint, tone: :plain }) }
    phrases.extend(item.phrases)
  }

  Prose { phrases }
}

pub fn Prose.plain_text(self) -> Text { @phrases.map(phrase => phrase.text).join("") }
