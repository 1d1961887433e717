// A card for each column, which says what its coefficient would mean.
import ./names { Beta, ColumnName, Sentence }
import ../meaning/reading
import ../meaning/wording
import ../model/design { Design }

pub view Coefficients(model: Design) {
  if model.columns.is_empty() {
    <p class="empty">"This formula makes no columns. Add a variable, or 1 for an intercept."</p>
  }
  <ol>
    for column in 0..model.columns.size { <Card model={model} column={column}/> }
  </ol>
}

view Card(model: Design, column: Int) {
  live found = reading.of(model, column)
  live explanation = wording.explain(model, @found)

  <li class="sheet coefficient">
    <Beta column={column}/>
    <div class="words">
      <header>
        <h3><ColumnName model={model} column={column}/></h3>
        <span class="kind">{@explanation.title}</span>
      </header>
      <p class="meaning"><Sentence prose={@explanation.sentence}/></p>
      <p class="note">
        <span class="recipe">{wording.recipe(model, column).plain_text()}</span>
        for index, tip in @explanation.tips key index {
          " " <span class="tip">{tip.plain_text()}</span>
        }
      </p>
    </div>
  </li>
}
