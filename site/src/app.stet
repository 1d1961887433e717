import ./views/formula_panel { FormulaPanel }

view Page() {
  <main>
    <header>
      <hgroup>
        <h1>"Regression Formula Unpacked"</h1>
        <p>"The columns that your formula really creates, and what each coefficient would mean."</p>
      </hgroup>
    </header>
    <FormulaPanel/>
  </main>
}
