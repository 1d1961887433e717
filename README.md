# Regression Formula Unpacked

A web page that expands a formula such as `trips ~ price * city + hour` into the columns that it really creates, and says what each coefficient would mean. Given sample rows, it also shows which columns are exact combinations of earlier ones, and which are absorbed by [fixed effects](#fixed-effects). It has no server, and doesn't fit the model.

It's written in Stet, whose pages are experimental, and has only been tried in Chromium.

    stet run --watch    # serves the page, and prints its address
    stet test           # needs Node 22.15 or later, and Chromium
    stet prove
    stet test --scripts # also times the largest checks in the built page

## Using it

1. Type a formula, or pick one from **Examples**. **Notation** lists what it can contain.
2. If you like, paste sample rows or open a CSV file. Without rows, the page guesses from each name whether it's a number or a category, and you can correct it. Tab indents in the rows, so press Escape and then Tab to leave them, as the page says while you're there.
3. Click a level to make it the baseline.
4. Read the coefficients, the equation for each group, or the design matrix. Under a redundant or absorbed column, **Check every row** shows the arithmetic.

Your work lasts as long as the tab. **Copy link** puts all of it in a link, including the rows. Whatever replaces your work offers **Undo** for ten seconds, and so does an Undo that takes later changes with it.

## Fixed effects

In `trips ~ treated * post + price | city + week`, city and week are fixed effects.

- **Writing them.** After one `|` come up to four, joined by `+`. Each is a field, with or without `factor()`, and its values are groups even if they're numbers. Fields joined by `^` or `:` make one fixed effect, with a group for each combination in the sample. A repeat, in any order, counts once. Anything else there, and any other `|`, is refused with a hint.
- **Columns.** Fixed effects replace the intercept. The other columns are those of the same formula with an intercept, even after `0 +` or `- 1`. A dot leaves out their fields. A field may be on both sides of the bar, and Number, Category and its baseline apply only before it. Groups have no baseline and no coefficient cards, and don't count toward the 200 columns.
- **Checking.** Fixed effects come before every column, and a missing value in one is a hole. Without rows, nothing is absorbed.
  - A column that they reproduce alone is "Absorbed", by the set with the fewest groups in all, and on a tie the one written first. A column of zeros stays redundant.
  - A column that needs earlier columns too is "Redundant", as in `fare = 2 × price + city effect`. Its fixed effects are chosen in the same way. No combination uses an absorbed column.
  - If the fixed effects and columns so named could reproduce any column at all on these rows, the verdict is "Too few rows".
  - A rounded column, such as one with a logarithm, root or exponential in it, is "Absorbed" if it never varies within a group of one fixed effect. That's the one with the fewest groups, and on a tie the one written first, and it can't be one whose groups all have just one row.
  - A rounded column that needs two fixed effects together, or earlier columns, is at most "too close to call". Fixed effects count toward that, and toward "near miss".
- **Explaining.** Each fixed effect has a card, with the columns that it helps absorb, its groups, and how many of those have just one row. An absorbed column's card says why it can't be estimated, and every other coefficient is said to be net of the fixed effects. **Check every row** shows the exact value of each row's groups. Where several sets of values would do, it shows one. A rounded column's are written as in `city[Austin] = log(960000) ≈ 13.77`.

## The rules that it keeps

The proofs cover what the page works out, and not what it draws, which tests in a browser read back. No proof says that the page never crashes, that it answers quickly, or that it accepts a formula or a sample.

### The same interaction written in two orders appears only once

It's proved that:

- `a:b` and `b:a` make the same term, and no two terms have the same variables;
- no two columns multiply the same variables at the same levels;
- no two variables have the same name, and nor do two levels of a category;
- no two fixed effects have the same fields, in whatever order, and there are at most four.

Reading the formula, giving two spellings such as `log( a )` and `log(a)` one name, and expanding the shorthand into terms are only tested. The expansion is compared with a plain definition of R's rules, on every formula that joins up to three letters, 0s and 1s, and on generated ones that nest `+`, `-`, `*`, `/`, `:`, `%in%`, `^` and parentheses.

### A column is called redundant or absorbed only with an exact combination that reproduces it on every sample row

A combination has a weight for each of its columns, and a value for each group of its fixed effects. A search proposes combinations, working modulo primes, and each is checked on every call, in exact fractions. A value such as `log(price)` is *rounded*, and has no such fraction, so a rounded column is absorbed by a rule of its own, which comes last here.

About the verdicts, it's proved that:

- the check accepts a combination just when it uses only earlier columns, involves no rounded value, and equals the column on every row;
- no column is called redundant without such a combination, and no unrounded column is called absorbed without one that's made of fixed effects alone;
- a redundant column's combination takes fewer columns than the sample has rows, and takes no column whose verdict is "Too few rows";
- the list of findings has every redundant or absorbed column, and calls no other column so. It gives the very weights, fixed effects and values of groups that were checked.

About the rows that are checked, it's proved that:

- the matrix has one row for each row that was read from the sample, in order, under that row's line number;
- each unrounded entry is exactly the product of its column's parts on that row. A number's part is its value in the field that the formula names. A level's part is 1 if the row has that level, and otherwise 0;
- every level in the sample is listed, so no row passes for the baseline by being overlooked;
- two rows are in the same group just when they have the same value in each of the fixed effect's fields;
- nothing is checked if a row is missing one of those values, or if some rows have every field of the outcome and others are missing one;
- nothing is checked if the outcome is just a field's name, and the field has a number or an amount on one row, and a word on another. Telling the two apart is only tested.

All of that is about the rows as the page read them. If it misreads a number, or takes a mark for a missing value to be a level, the verdict can be wrong for your data. [Those cases](#what-can-still-be-misread) are listed below.

These are only tested:

- reading the pasted text into rows, numbers and missing values, choosing the decimal mark, saying why an amount wasn't read, and stopping at marks between thousands;
- deciding whether a variable is a number or a category, and which numbers are the same level or group, as `8` and `8.0` are;
- working out a call such as `log(price)` or `I(km / minutes)`, though it's proved to be done on the right row, and an exact sum, product or inverse is proved to be right;
- that an outcome which can't be worked out, such as `log(0)`, stops the check, that text does so inside `I()` too, and that no value is rounded or stops the check without need;
- that a column which fixed effects or earlier unrounded columns reproduce is never passed as fine;
- which of "Absorbed", "Redundant" and "Too few rows" such a column gets, which fixed effects are named, and that no equation uses an absorbed column;
- counting a fixed effect's groups, and those with just one row;
- the verdicts "too close to call" and "near miss";
- writing an equation and its arithmetic out.

Tests compare the exact verdicts with determinants on generated matrices, and with a slow model that writes every group out as a column, on generated samples of up to ten rows.

For a rounded column, algebra compares the exact values that its entries stand for, such as `log(960000)`. Taking the algebra's answers and the counts of groups as right, it's proved that:

- the column is absorbed just when some fixed effect has fewer groups than there are rows, and within each group the column never varies, or none of its parts does;
- of those fixed effects, the one that's named has the fewest groups, and on a tie is the first.

The algebra is only tested, and so is putting a row's numbers into it. It's tested against whole numbers on products of logarithms, roots and exponentials, against floats on generated expressions, and on values that differ though their floats don't.

Floats do decide a comparison of rounded numbers, as in `I(log(km) > 1)`, and the levels of a `factor()` of them. The result then counts as exact, so a column can be called redundant or absorbed on the strength of it.

### Changing a baseline updates every explanation that depends on it

The proofs cover the baseline and the columns. That the explanations follow them is only tested, though none is stored: each is written afresh from the current baseline. It's proved that:

- a chosen level is its category's baseline, for as long as it's one of its levels;
- each term has just the columns that R's rules call for, as model/column_rules.stet states them. So a category in a term has either a column for every level but its baseline, or one for every level. Beside fixed effects, the rules are those for a model with an intercept, and the intercept alone has no column. The rules haven't been compared with a run of R;
- in a model with an intercept, a category that's a term by itself has a column for every level but the baseline. An interaction has none for the baseline either, if the rest of it is also a term, as in `price * city`.

The order of the columns and levels is only tested, and with it which level is the baseline until one is chosen. So is that a click reaches the model, and that the sentences, sketches, equations, matrix and combinations on the page follow it. A large sample, or one with long numbers, is checked in a background worker. Before an answer is shown, the page checks that it's for the current formula, rows and baselines. Tests try that without a real worker, and test/speed.mjs times a few checks with one.

On generated formulas, tests check that choosing a baseline gives the same words and equations as listing that level first. They also carry out the comparison that each sentence is written from, and check that it gives that coefficient and no other, and has no needless condition.

## What it decides for you

- **Columns follow R's `model.matrix`** with treatment contrasts, but are named `city[Boston]`. The rules that the proofs and tests use were written out by hand, and haven't been compared with a run of R. The baseline starts as the first level in the alphabet, ignoring case and accents, or the least if every level is a number.
- **With no intercept, the first category keeps all its levels,** even in an interaction. So with three cities and two services, `0 + price:city + price:service` has four columns. That's still unchecked against R.
- **`I(a * b)` and `I(b * a)` are two columns,** as in R. Only sample rows show that one is redundant.
- **A minus sign stays inside its parentheses,** so `a + (b - a)` keeps `a`. A 0 or a 1 may only be added, or subtracted by itself, so `(1 + a):b` is refused.
- **An assignment before a formula,** such as `f <-` or `f =`, is skipped.
- **A field of amounts is a number** if all its values, apart from missing ones, have the same `$`, `€` or `£` in front, or all have `%` behind. A minus may come before or after the currency sign. The sign is left off, so `12%` is 12, and the variable's card says so. Nothing else is guessed: `8 €`, `¥8`, `($8)`, `1 200`, and `$8` beside `9` or `€9` make a category, and the card says why.
- **The decimal mark** is taken to be a comma if cells are separated by semicolons, and otherwise a point, unless the sample plainly uses just the other one. Only a field whose values are all numbers or amounts, apart from missing ones, has a say in that, so addresses and lists don't. So `8,5` between tabs or spaces is 8.5, and `1,200` in that sample is then 1.2. That's a guess, so the card of each variable or fixed effect that uses such a value says how one of them was read. If the sample also has `9.5`, the mark is a point, and `8,5` is text. A sample of one field needs quotes around `"8,5"`.
- **Marks between thousands stop the check,** as in `1,200` or `$1,200.50`, if the formula uses that field and it would otherwise be a number. The page names the line and the value. `factor()`, or choosing Category, makes it a category, and a field that isn't used stops nothing.
- **`1,200` in the outcome stops the check too,** since a fit couldn't read it, though an outcome of text is fine. `factor(trips) ~ …` gets past it.
- **A number such as `1.200` is refused if it may mean 1200,** which is where the decimal mark is a comma. So is `1,200` between semicolons, where the mark is a point. Both refuse the whole sample, whichever field they're in.
- **A table that's printed with spaces can't have spaces in its values.** It's refused at the first row that has one, with the advice to use commas or tabs. A row's extra first word is taken for a label only if the other words line up under the names, or if it's a whole number that rises from row to row. Where labels can't be made out, the first row gets the blame.
- **Nor can it have a space in a name, or a field that's empty on every row.** It's refused at its header, with the same advice, if each row's first word is to the left of every name and its other words line up under names. If the header has lost its indent, that also takes three values in a row, gaps of different widths, and that the words don't line up without labels. Some tables are [still misread](#what-can-still-be-misread).
- **A column has "Too few rows" if its combination would take as many columns as there are rows,** since any column would have one. That goes for rounded columns too. A combination is made only of columns that are neither redundant nor short of rows, so twice a column with too few rows has too few as well. The baseline can change how many columns a combination takes, and so which of the two verdicts it gets.
- **A repeated row counts as a row.** So a fee that's the same on two Austin rows is redundant, and repeating one row of a short sample turns columns with too few rows into redundant ones, which can be [slow to find](#whats-still-slow).
- **Between sets of fixed effects with as many groups,** the one written first is the one whose earliest member comes first, and then its next. So `a + d` comes before `b + c`, and before `b` alone.
- **A fixed effect's groups are read as `factor()` reads levels.** So `007` and `7` are one group in a field of numbers, and `1,200` there stops nothing. `C()` and `as.factor()` do as well as `factor()`. The outcome can't be a fixed effect, just as it can't be a term.
- **Without rows, names before the bar are guessed at as usual,** so `treated` makes the column `treated[yes]`.
- **Close isn't redundant.** Logarithms, roots and exponentials are rounded, so no exact combination uses them. A column that earlier ones match to within `lm`'s tolerance is "too close to call", and one that they explain with an R² of 0.9999 is a "near miss". Both are worked out in floats. Their equations name the fixed effects with the fewest groups that come that close, and no columns if fixed effects do so alone.
- **"Never varies" is about exact values.** So `log(population)` isn't absorbed if one row's population differs in the twentieth digit, and `I(log(fare) - log(km))` is absorbed if the fare for a kilometer never varies, whatever the floats say. The algebra knows the usual laws of logarithms, roots and powers, but no method can see every equality. Where rows have different numbers, it misses some, such as `log(36) / log(6)` and `log(100) / log(10)`, and it gives up on a product of over 200 terms. Such a column is left to the floats, and so is usually "too close to call".
- **A rounded column of zeros is absorbed,** such as `log(a)` where `a` is always 1, since it never varies. One that's exactly 0, as after multiplying by 0, stays redundant.
- **A fixed effect whose groups all have one row changes no rounded column's verdict.** That's usually "Too few rows", but a column that city and week come close to together is still "too close to call" beside `city^week`.
- **A comparison of rounded numbers counts as exact.** `I(log(km) > 1)` holds an exact 0 or 1. So `I(sqrt(a)^2 == a)` is FALSE where `a` is 2, as in R, and a column can be called redundant on the strength of that.
- **A row with a hole stops the check,** where R would drop it, since it might be the row that breaks a combination. A hole is a blank, a mark for a missing value, or something like `log(0)`. The marks are `NA`, `<NA>`, `NaN`, `nan`, `N/A`, `n/a`, `#N/A`, `NULL`, `null` and `.`, while `None` is a level like any other. One click removes those rows. The outcome can have holes too, and may be all text. It isn't needed if the sample lacks one of its fields, or if it's blank or marked as missing on every row. Nor is any other value that no column uses.
- **Text among an outcome's numbers or amounts is a hole,** such as `None`, `Inf` or `-`, and the page quotes it. `factor(trips) ~ …` gets past it, and so does a comparison by `==` or `!=`. An `8,5` that isn't read is a hole only once the words have gone, and only if some other outcome is read as a number.
- **Limits** are 500 rows, 200 terms, 200 columns and four fixed effects. An intercept that fixed effects replace isn't counted. `poly`, splines, offsets, random effects and instruments aren't unpacked. The page says so in each case.

## What can still be misread

A printed table can be misread without a word in these ways. Commas or tabs cure them all.

- Every row has a value with a space. If that value is in the first field, its first word is lost. The fields shift if a name has a space too, or if nothing is lined up and the first field rises like labels.
- A name has a space or a field is empty, and the labels don't show: nothing is lined up, or the header has lost its indent and the table is too narrow or too even for the rule above. The fields then shift.
- It has labels and just one field. Each label is then read as part of its value, which makes a category.

The decimal mark can be guessed wrongly from a field that only looks like numbers, such as versions like `4.12`, or addresses that all have three digits after each point. A card then says that `1.200` is read as 1.2, except in the outcome, which has no card. And one word keeps a field from settling the mark, so between tabs its `8,5` may be text, and `log()` of it a hole, until that word is mended.

Any other mark for a missing value, such as `None` or `-`, is a level in a category, in a fixed effect, and in an outcome that's all text. Among a term's numbers it makes a category, and the card says why. But if that takes the model past 200 columns, there's no card, and nothing names the value.

## Other limits

- The summary doesn't count "too close to call" when any column is redundant. The findings below it list both.
- `I(promo == TRUE)` on `T` and `F`, `I(p == 8)` on `8 €`, and `I(month == "3")` on `3.0` are false on every row, and so "Redundant".
- Quotes work as in CSV, even in a field that isn't used, so two ditto marks (`"`) join their rows.
- If `y ~ .` is typed before there are rows, a later typo brings back an older formula.

## What's still slow

The times are from Chromium, on a machine where they vary by half from run to run.

A check's time goes by the size of the matrix, and by how long the exact weights are. On 500 rows, these take one to three seconds:

- `y ~ .^2` on 19 prices in cents, which makes 191 columns;
- 200 columns such as those of `y ~ zone * price`, even if the baseline has only a row or a few;
- `y ~ zone + lat`, with 190 zones that each have their own latitude;
- 190 columns beside fixed effects for 250 drivers and 25 weeks, whether they're products, quotients or absorbed logarithms;
- a few columns beside four fixed effects with 120 groups each, assigned at random. With 190 columns, that's up to five seconds.

A combination of many numeric columns is still slow if it takes fewer columns than there are rows, since each weight runs to hundreds of digits. Drawing such weights freezes the page too.

- That happens when a short sample repeats a row. With those 19 prices on 100 rows, and one repeated, 91 columns are redundant: the answer took 76 seconds, and the page was frozen for the last 21. With 15 prices and 50 rows, it took 9 seconds and froze for 4. Removing the repeated row cures it.
- It also happens when a level has dozens of rows, but more slopes than that. With 99 slopes for each of two cities, one of which has 50 rows, it took 46 seconds and froze for 6.

A check is done in a worker unless the sample is small and its numbers are short, so typing goes on. These still hold it up:

- drawing 200 columns, for about half a second, and **Check every row** on a combination of that many, for up to two;
- a small sample that has long weights all the same. The worst that was tried took 2.6 seconds, with 37 quotients of small numbers on 20 rows, one of them repeated;
- a variable such as `I(log(fare) - log(km))`, which needs algebra on every row. Each adds about 0.15 seconds on 500 rows, and with few groups and columns that's done on the spot.

## The code

It's all in site/src. The first five folders have no state or views. model/column_rules.stet, redundancy/matrix_rules.stet and redundancy/constancy_rules.stet only say what's to be proved, and never run. Commit proofs/, where `stet prove` keeps the proofs that were slow to find.

| | |
|-|-|
| formula/ | From text to terms and fixed effects |
| numbers/ | Exact fractions, numbers that remember being rounded, the algebra that compares what they stand for, and how a spreadsheet writes them |
| model/ | Variables, baselines, columns and groups |
| meaning/ | The comparison that each coefficient equals, and its words |
| redundancy/ | The search for combinations, and the check that decides |
| sample.stet, alignment.stet | From pasted text to rows |
| workspace.stet, checking.stet, sharing.stet | The page's state |
| views/ | What's drawn |

The page uses Stet's look, data table, code field, uploads, icons, tabs, menus, dialog and toasts. The formula is in a plain text area and not a code field, because a long one has to wrap. Baselines are buttons, or the browser's own list if there are many, and not a combobox, so that changing one is usually a single click.
