// The page's state. Only what the person has entered is kept, and all the rest is derived from it.
import ./formula/tokens { Mistake, Span }
import ./model/design { Design, TooManyColumns }
import ./model/variables { Choice }
import ./sample { Sample }

type Attempt = built(Design) | refused(Mistake)

pub var formula = "trips ~ price * city + hour"
pub var choices = Map<Text, Choice>()

// A formula is unreadable for most of the time that it's being typed. Meanwhile the page goes on
// showing this one, so that it doesn't collapse at every other key.
pub var last_readable = "trips ~ price * city + hour"

live attempt = try_to_build(@formula, Sample {}, @choices)

pub live mistake: Mistake? = if @attempt is :refused(why) and not @formula.is_blank() {
  why
} else {
  none
}

pub live model: Design? = match @attempt {
  :built(current) => current
  :refused(_) => if try_to_build(@last_readable, Sample {}, @choices) is :built(earlier) {
    earlier
  } else {
    none
  }
}

fn try_to_build(text: Str, table: Sample, chosen: Map<Text, Choice>) -> Attempt {
  :built(design.build(text, table, chosen) catch problem {
    return :refused(match problem {
      Mistake(why) => why
      TooManyColumns(excess) => Span { start: 0, end: text.size }.mistake(
        "{excess.term} takes this past {design.max_columns} columns, which is too many to show."
      )
    })
  })
}

pub fn set_formula(text: Str) {
  @formula = text
  if @mistake is none { @last_readable = text }
}

pub fn choose(label: Str, choice: Choice) { @choices[label] = choice }
