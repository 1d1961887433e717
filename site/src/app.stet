import widgets/toasts
import ./views/coefficients { Coefficients }
import ./views/duplicates { Duplicates }
import ./views/formula_panel { FormulaPanel }
import ./views/sample_panel { SamplePanel }
import ./views/summary { Summary }
import ./views/variables_panel { VariablesPanel }
import ./workspace

view Page() {
  <main>
    <header>
      <hgroup>
        <h1>"Regression Formula Unpacked"</h1>
        <p>"The columns that your formula really creates, and what each coefficient would mean."</p>
      </hgroup>
    </header>
    <FormulaPanel/>
    <div class="bench">
      <aside>
        if workspace.model is some(model) { <VariablesPanel model={model}/> }
        <SamplePanel/>
      </aside>
      if workspace.model is some(model) {
        <div class="results">
          <Summary model={model} check={workspace.check}/>
          if workspace.check is :done(checked) {
            <Duplicates model={model} checked={checked} found={workspace.flagged}/>
          }
          <Coefficients model={model} flagged={workspace.flagged}/>
        </div>
      } else {
        <p class="empty">"Type a formula, such as trips ~ price * city + hour."</p>
      }
    </div>
    <toasts.ToastList/>
  </main>
}
