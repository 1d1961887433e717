# Regression Formula Unpacked

A web page that expands a formula such as `trips ~ price * city + hour` into the columns that it really creates, and says what each coefficient would mean. Given sample rows, it also shows which columns are exact combinations of earlier ones. It has no server, and doesn't fit the model.

It's written in Stet, whose pages are experimental, and has only been tried in Chromium.

    stet run --watch    # serves the page, and prints its address
    stet test           # needs Node 22.15 or later, and Chromium
    stet prove

## Using it

1. Type a formula, or pick one from **Examples**. **Notation** lists what it can contain.
2. If you like, paste sample rows or open a CSV file. Without rows, the page guesses from each name whether it's a number or a category, and you can correct it.
3. Click a level to make it the baseline.
4. Read the coefficients, the equation for each group, or the design matrix. Under a redundant column, **Check every row** shows the arithmetic.

Your work lasts as long as the tab. **Copy link** puts all of it in a link, including the rows.

## The rules that it keeps

**The same interaction written in two orders appears only once.** It's proved that `a:b` and `b:a` make the same term, and that no list of terms holds two with the same variables. Reading the formula, telling that two names are the same variable, and turning terms into columns are only tested.

**A column is called redundant only with an exact combination that reproduces it on every sample row.** A search proposes combinations, and each is checked on every call, in fractions of any size. It's proved that:

- the check accepts a combination just when it uses only earlier columns, involves no rounded value, and equals the column on every row of the matrix;
- no column gets the verdict "redundant" without such a combination;
- the matrix has as many rows as were read from the sample.

Reading the rows, filling in the matrix, and writing the combination on the page are only tested. So is the search's finding every redundant column, which is compared with determinants on generated matrices.

**Changing a baseline updates every explanation that depends on it.** No explanation is stored. It's proved that a chosen level becomes its category's baseline, and that the levels compared with it are exactly the others. That the sentences, sketches, equations, matrix and combinations follow is only tested. Another test carries out, on generated formulas, the comparison that each sentence is written from, and checks that it gives that coefficient and no other.

## What it decides for you

- **Columns follow R's `model.matrix`** with treatment contrasts, but are named `city[Boston]`. The tests' answers were worked out by hand, and haven't been compared with a run of R. The baseline starts as the first level in the alphabet, or the least number.
- **Close isn't redundant.** Logarithms, roots and exponentials are rounded, so no exact combination uses them. A column that earlier ones match to within `lm`'s tolerance is "too close to call", and one that they explain with an R² of 0.9999 is a "near miss". Both are worked out in floats.
- **A row with a hole stops the check,** where R would drop it, since it might be the row that breaks a combination. A hole is a blank, a mark such as `NA`, or something like `log(0)`. One click removes those rows. The outcome's values aren't needed.
- **Limits** are 500 rows, 200 terms and 200 columns. `poly`, splines, offsets and `|` aren't unpacked. The page says so in each case.

## The code

It's all in site/src. The first five folders have no state or views.

| | |
|-|-|
| formula/ | From text to terms |
| numbers/ | Exact fractions, and numbers that remember being rounded |
| model/ | Variables, baselines and columns |
| meaning/ | The comparison that each coefficient equals, and its words |
| redundancy/ | The search for combinations, and the check that decides |
| workspace.stet, checking.stet, sharing.stet | The page's state |
| views/ | What's drawn |

The page uses Stet's look, data table, code field, uploads, icons, tabs, menus, dialog and toasts. The formula is in a plain text area and not a code field, because a long one has to wrap. Baselines are buttons, or the browser's own list if there are many, and not a combobox, so that changing one is usually a single click.
