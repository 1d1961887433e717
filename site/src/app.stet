import widgets/toasts
import ./checking
import ./views/formula_panel { FormulaPanel }
import ./views/results { Results }
import ./views/sample_panel { SamplePanel }
import ./views/toolbar { Toolbar }
import ./views/variables_panel { VariablesPanel }
import ./workspace

view Page() {
  <main>
    <header>
      <hgroup>
        <h1>"Regression Formula Unpacked"</h1>
        <p>"The columns that your formula really creates, and what each coefficient would mean."</p>
      </hgroup>
      <Toolbar/>
    </header>
    <FormulaPanel/>
    <div class="bench">
      <aside class="pile">
        if workspace.model is some(model) { <VariablesPanel model={model}/> }
        <SamplePanel/>
      </aside>
      if workspace.model is some(model) {
        <div class="pile"><Results model={model} check={checking.check}/></div>
      } else {
        <p class="empty">"Type a formula, such as trips ~ price * city + hour."</p>
      }
    </div>
    <toasts.ToastList/>
  </main>
}
