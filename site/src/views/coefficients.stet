// A card for each column, which says what its coefficient would mean.
import ./duplicates { Equation }
import ./effects { EffectCard }
import ./names { Beta, ColumnName, Sentence }
import ./sketch { Sketch }
import ../meaning/prose
import ../meaning/reading
import ../meaning/wording { Explanation }
import ../model/design { Design }
import ../redundancy/findings { Finding, Severity }

pub view Coefficients(model: Design, flagged: [Finding], is_checked: Bool) {
  for effect in 0..model.groupings.size {
    <EffectCard model={model} effect={effect} flagged={flagged} is_checked={is_checked}/>
  }
  if model.columns.is_empty() and model.expansion.has_effects() {
    <p class="empty">"There's no coefficient to explain. Add a variable before the |."</p>
  } else if model.columns.is_empty() {
    <p class="empty">"This formula makes no columns. Add a variable, or 1 for an intercept."</p>
  } else {
    <p class="note">
      "A negative coefficient means lower. The sketches show what's measured, and aren't estimates."
    </p>
  }
  <ol>
    for column in 0..model.columns.size {
      <Card model={model} column={column} flagged={flagged}/>
    }
  </ol>
}

view Card(model: Design, column: Int, flagged: [Finding]) {
  live found = reading.of(model, column)
  live own = flagged.first_where(finding => finding.column == column)
  live severity = @own?.severity
  live explanation = if @own is some(finding) and finding.severity == :absorbed {
    Explanation { title: "Can't be estimated", sentence: prose.word(finding.reason, :plain) }
  } else {
    wording.explain(model, @found)
  }

  <li class="sheet coefficient {@severity?.name else ""}" class.flagged={@severity is not none}>
    <Beta column={column}/>
    <div class="words">
      <header>
        <h3><ColumnName model={model} column={column}/></h3>
        <span class="kind">{@explanation.title}</span>
      </header>
      <p class="meaning"><Sentence prose={@explanation.sentence}/></p>
      <p class="note">
        <span class="recipe">{wording.recipe(model, column).plain_text()}</span>
        for index, tip in @explanation.tips key index {
          " " <span class="tip">{tip.plain_text()}</span>
        }
      </p>
      <Warnings model={model} column={column} flagged={flagged}/>
    </div>
    if @severity != Severity.absorbed and @found is :comparison(comparison) {
      <Sketch model={model} moves={comparison.moves}/>
    }
  </li>
}

view Warnings(model: Design, column: Int, flagged: [Finding]) {
  dropped = findings.dropped_onto(flagged, column)

  if flagged.first_where(finding => finding.column == column) is some(own) {
    <p>
      <span class="verdict">{own.severity.label}</span> " "
      if own.severity == :too_few_rows {
        <span class="note">{own.reason}</span>
      } else {
        <Equation model={model} finding={own}/>
      }
    </p>
  }
  if dropped.first() is some(first) {
    others = if dropped.size > 1 { " and {dropped.size - 1} more" } else { "" }
    <p class="note shared">
      "In this sample, once software drops {model.name(first)}{others}, "
      "this coefficient takes on that effect too."
    </p>
  }
}
