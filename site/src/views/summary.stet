// The answer in a line: how many columns there are, and how the sample's check went.
import ../model/design { Design }
import ../redundancy/audit { Check }
import ../redundancy/entries { Hole }
import ../redundancy/verdicts { Audit }
import ../workspace

pub view Summary(model: Design, check: Check?) {
  width = model.columns.size
  terms = model.terms().count(term => not model.expansion.is_replaced(term))
  effects = model.groupings.size

  <div class="summary" role="status">
    <h2>
      {width.with_noun("column", "columns")}
      " from "
      {terms.with_noun("term", "terms")}
      if effects > 0 { ", and {effects.with_noun("fixed effect", "fixed effects")}" }
    </h2>
    <p class="outcome">
      if check is some(finished) {
        <Outcome check={finished}/>
      } else {
        "Checking the sample rows…"
      }
    </p>
    if effects > 0 and check is some(:no_rows) {
      <p class="note">"The page needs rows to tell which columns the fixed effects absorb."</p>
    }
    if check is some(:done(found)) and found.rows.size < width {
      <p class="note shortage">
        "{width} columns need at least {width} rows to be told apart, "
        "so more rows may clear some of these."
      </p>
    }
  </div>
}

view Outcome(check: Check) {
  match check {
    :no_rows
      if workspace.sample_problem
        is not none => "Mend the sample rows to check for redundant columns."
    :no_rows => "Add sample rows to check for redundant columns."
    :missing_fields(fields) => <span class="caution">
      "Not checked: the sample has no {fields.join(" or ")}."
    </span>
    :marked_thousands(line, field, text) => <span class="caution">
      "Not checked: line {line} has {text} for {field}. Leave out any marks between thousands."
    </span>
    :incomplete(holes) => <Holes holes={holes}/>
    :done(found) => <Tally found={found}/>
  }
}

view Tally(found: Audit) {
  absorbed = found.verdicts.count(verdict => verdict.is_absorbed())
  redundant = found.verdicts.count(verdict => verdict is :redundant(_))

  // These may be exact duplicates too, since a rounded column isn't searched.
  doubtful = found.verdicts.count(verdict => verdict is :close(fit) and fit.is_within_rounding)
  short = found.verdicts.count(verdict => verdict is :too_few_rows)
  rows = found.rows.size.with_noun("sample row", "sample rows")

  if absorbed > 0 {
    <strong class="absorption">"{absorbed.with_noun("is", "are")} absorbed in the {rows}."</strong>
  }
  if redundant > 0 {
    <strong class="alarm">"{redundant.with_noun("is", "are")} redundant in the {rows}."</strong>
  } else if doubtful > 0 {
    <span class="caution">
      "{doubtful.with_noun("is", "are")} too close to call in the {rows}."
    </span>
  } else if short == 0 and absorbed == 0 {
    <span class.calm={found.verdicts.all(verdict => verdict is :distinct)}>
      "No exact duplicates in the {rows}."
    </span>
  }
  if short > 0 {
    <span class="caution">"{short.with_noun("has", "have")} too few rows to tell."</span>
  }
}

view Holes(holes: [Hole]) {
  first = holes.first() else return
  aside = first.stray.map(text => ", as “{text}” isn't a number") else ""

  <span class="caution">
    "Not checked: line {first.line} has no usable value for {first.name}{aside}."
  </span>
  <button class="small" on.click={workspace.remove_rows(holes.map(hole => hole.line))}>
    "Remove {holes.size.with_noun("incomplete row", "incomplete rows")}"
  </button>
}
