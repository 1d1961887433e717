// The page's state. Only what the person has entered is kept, and all the rest is derived from it.
import storage
import extra/code_view { CodeField, Mark }
import widgets/toasts
import ./draft { Draft }
import ./examples { Example }
import ./formula/tokens { Mistake, Span }
import ./model/design { Design }
import ./model/layout { TooManyColumns }
import ./model/variables { Choice }
import ./sample/grid { Unreadable }
import ./sample/sample { Sample }

const max_file_bytes = 1_000_000

// An Undo that takes newer work with it has to offer an Undo of its own.
const newer_work_notice = "That also undid your later changes."

type Attempt = built(Design) | refused(Mistake)

// Each tab has its own, so two models can be compared, and no rows are left behind afterward.
live saved = storage.slot("draft", Example.slopes.draft(), area: :tab)

// These are apart, so that a key in the formula doesn't make the page read the rows again.
pub var formula = @saved.value.formula
pub var rows = @saved.value.rows
pub var choices = @saved.value.choices

// A formula is unreadable for most of the time that it's being typed. Meanwhile the page goes on
// showing this one, so that it doesn't collapse at every other key.
pub var last_readable = @saved.value.formula

pub live current = Draft { formula: @formula, rows: @rows, choices: @choices }

live reading = try_to_read(@rows)
pub live table = Frozen.of(@reading.0)
pub live sample_problem = @reading.1

live attempt = try_to_build(@formula, @table, @choices)

pub live mistake: Mistake? = if @attempt is :refused(why) and not @formula.is_blank() {
  why
} else {
  none
}

pub live model: Design? = match @attempt {
  :built(latest) => latest
  :refused(_) => if try_to_build(@last_readable, @table, @choices) is :built(earlier) {
    earlier
  } else {
    none
  }
}

// Making a number into a category can take the model past its limit of columns. The controls that
// would undo that go with the model, so the page has to offer another way back.
pub live are_choices_to_blame =
  @mistake is not none and try_to_build(@formula, @table, Map()) is :built(_)

task save {
  restart on @current

  @saved.set(@current)
}

fn try_to_read(text: Str) -> (Sample, Unreadable?) {
  (sample.read(text) catch problem { return (Sample {}, problem) }, none)
}

fn try_to_build(text: Str, table: Frozen<Sample>, chosen: Map<Text, Choice>) -> Attempt {
  :built(design.build(text, table, chosen) catch problem {
    return :refused(match problem {
      Mistake(why) => why
      TooManyColumns(excess) => Span { start: 0, end: text.size }.mistake(
        "{excess.term} takes this past {layout.max_columns} columns, which is too many to show."
      )
    })
  })
}

pub fn set_formula(text: Str) {
  @formula = text
  if @mistake is none { @last_readable = text }
}

pub fn choose(label: Str, choice: Choice) { @choices[label] = choice }

pub fn forget_choices() {
  open(Draft { ..@current, choices: Map() }, "Reset the variables.")
}

pub action open(next: Draft, notice: Text) {
  overlap if running

  before = copy @current
  show(next)
  if not await toasts.show_with_button(notice, "Undo") { return }
  if @current == next { show(before) } else { open(before, newer_work_notice) }
}

fn show(next: Draft) {
  (@formula, @last_readable) = (next.formula, next.formula)
  (@rows, @choices) = (next.rows, next.choices)
}

pub action replace_rows(text: Text, notice: Text) {
  overlap if running

  before = replace(edit @rows, text)
  if not await toasts.show_with_button(notice, "Undo") { return }
  if @rows == text { @rows = before } else { replace_rows(before, newer_work_notice) }
}

pub fn remove_rows(lines: [Int]) {
  replace_rows(@table.text_without(@rows, lines), "Removed {lines.size.with_noun("row", "rows")}.")
}

pub action open_file(file: File) {
  restart if running

  if Files.size(file) > max_file_bytes {
    toasts.show("That file is too large. Paste up to {grid.max_rows} of its rows.", kind: :error)
  } else if await Files.read_text(file) is some(text) {
    replace_rows(
      text.replace("\r\n", "\n").replace("\r", "\n").trim_suffix("\n"),
      "Opened {Files.name(file)}.",
    )
  } else {
    toasts.show("That file isn't UTF-8 text. Save it as CSV, or paste its rows.", kind: :error)
  }
}

// This view is here because a field can only be tied to a var in the var's own file.
pub view RowsField(marks: [Mark], ...textarea) {
  <CodeField aria-label="Sample rows" value={edit @rows} marks={marks} .../>
}
