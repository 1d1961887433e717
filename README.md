# Regression Formula Unpacked

This web page expands a regression formula into the columns that it really creates, and says what each coefficient would mean. If you give it a few sample rows, it also shows which columns can't be estimated, because earlier columns or fixed effects already make them. It has no server, and it doesn't fit the model.

To start it, run this in the project's folder, and open the address that it prints:

    stet run --watch

You need Stet, and Node 22.15 or later. Stet's pages are experimental, and this one has only been tried in Chromium.

## An example

Replace what's under **Model formula** with this:

    trips ~ price * city + fee

Then replace what's under **Sample rows** with these:

    trips,price,city,fee
    412,8,Austin,2
    365,11,Austin,2
    301,14,Austin,2
    530,10,Boston,5
    462,13,Boston,5
    388,17,Boston,5

The page finds five columns: `(Intercept)`, `price`, `city[Boston]`, `fee` and `price:city[Boston]`. Austin has none, because it's the *baseline* that Boston is measured against. Each column gets a card, and the card of `price` says:

> How much higher expected trips is for each extra unit of price, where city is Austin, holding fee fixed.

Each city has just one fee, so the page also says "1 is redundant in the 6 sample rows." It gives this equation, and **Check every row** shows its arithmetic:

    fee = 2 × (Intercept) + 3 × city[Boston]

Now click **Boston** to make it the baseline. The columns for Boston become `city[Austin]` and `price:city[Austin]`, the card of `price` says "where city is Boston", and the equation becomes:

    fee = 5 × (Intercept) − 3 × city[Austin]

The other tabs show the equation for each group, and the design matrix. **Examples** has more formulas, and **Notation** lists what a formula can contain.

## What's proved, and what's only tested

These are proved, for the formula and the rows as the page read them:

- The same interaction, written in two orders, appears only once.
- A column is called redundant only with an exact combination that reproduces it on every sample row. The same goes for a column that's called absorbed by fixed effects, unless it's rounded, as a logarithm is.
- A level that you choose is the baseline, and the columns follow it.

Reading the formula and the rows is only tested. So is that no redundant column is missed, and so is everything that the page writes or draws, including that the explanations follow the baseline. [The proofs in full](#the-proofs-in-full) says just where each one ends.

## The rules

### Your work

- Your work lasts as long as the tab. **Copy link** puts all of it in a link, including the rows.
- Whatever replaces your work offers **Undo** for ten seconds, and so does an Undo that takes later changes with it.
- Tab indents in the rows, so press Escape and then Tab to leave them, as the page says while you're there.
- The limits are 500 rows, 200 terms, 200 columns and four fixed effects. Groups don't count toward them, and nor does an intercept that fixed effects replace. `poly`, splines, offsets, random effects and instruments aren't unpacked. The page says so in each case.

### Formulas and columns

- Columns follow R's `model.matrix` with treatment contrasts, but are named like `city[Boston]`. R's rules were written out by hand, and haven't been compared with a run of R.
- With no intercept, the first category keeps all its levels, even in an interaction. So with three cities and two services, `0 + price:city + price:service` has four columns.
- `I(a * b)` and `I(b * a)` are two columns, as in R. Only sample rows show that one is redundant.
- A minus sign stays inside its parentheses, so `a + (b - a)` keeps `a`. A 0 or a 1 may only be added, or subtracted by itself, so `(1 + a):b` is refused.
- An assignment before a formula, such as `f <-` or `f =`, is skipped.
- The outcome can't also be a term or a fixed effect.
- The baseline starts as the first level in the alphabet, ignoring case and accents, or the least if every level is a number.
- Without rows, the page guesses from each name before any `|` whether it's a number or a category, and you can correct it. So `treated` makes the column `treated[yes]`.

### Fixed effects

In `trips ~ treated * post + price | city + week`, city and week are fixed effects.

- They come after one `|`, joined by `+`. Each is a field, by itself or in `factor()`, `as.factor()` or `C()`. Fields joined by `^` or `:` make one fixed effect, with a group for each combination in the sample. A repeat, in any order, counts once. Anything else there, and any other `|`, is refused with a hint.
- A field's values are groups even if they're numbers, and are read as `factor()` reads levels. So `007` and `7` are one group in a field of numbers. Groups have no baseline and no coefficient cards.
- Fixed effects replace the intercept. The other columns are those of the same formula with an intercept, even after `0 +` or `- 1`, and a dot leaves out their fields.
- A field may be on both sides of the bar. Number, Category and its baseline apply only before it.
- Each fixed effect has a card, with the columns that it helps absorb, its groups, and how many of those have just one row. An absorbed column's card says why it can't be estimated, and every other coefficient is said to be net of the fixed effects.

### Pasted rows

You can paste rows from a spreadsheet, a CSV file or a console, or open a CSV file. A table that's printed with spaces, as by R or pandas, has three rules of its own. Both refusals advise you to use commas or tabs.

- A row's extra first word is taken for a label only if the other words line up under the names, or if it's a whole number that rises from row to row.
- A value can't have a space in it. The table is refused at the first row that has one, or at the very first row if labels can't be made out.
- A name can't have a space either, and a field can't be empty on every row. The table is refused at its header if each row's first word is to the left of every name, and its other words line up under names. If the header has lost its indent, that also takes three values in a row, gaps of different widths, and that the words don't line up without labels.

### Numbers

- A field of amounts is a number if all its values, apart from missing ones, have the same `$`, `€` or `£` in front, or all have `%` behind. A minus may come before or after the currency sign. The sign is left off, so `12%` is 12, and the variable's card says so.
- Nothing else is guessed at. `8 €`, `¥8`, `($8)`, `1 200`, and `$8` beside `9` or `€9` make a category, and the card says why. So does a word among a term's numbers, though the card may say nothing if at least half of the values are words.
- The decimal mark is a comma if cells are separated by semicolons, and otherwise a point, unless the sample plainly uses just the other one. Only a field whose values are all numbers or amounts, apart from missing ones, has a say in that, so addresses and lists don't.
- So `8,5` between tabs or spaces is 8.5, and `1,200` in that sample is then 1.2. That's a guess, so the card of each variable or fixed effect that uses such a value says how one of them was read. If the sample also has `9.5`, the mark is a point, and `8,5` is text. A sample of one field needs quotes around `"8,5"`.
- `1.200` may mean 1200 where the decimal mark is a comma, and so may `1,200` between semicolons where it's a point. Either gets the whole sample refused, whichever field it's in.

### What stops the check

- Marks between thousands, as in `1,200` or `$1,200.50`, stop it if the formula uses that field and it would otherwise be a number. That includes the outcome, since a fit couldn't read it. The page names the line and the value. They stop nothing in a fixed effect, or in a field that's made a category by `factor()` or by choosing Category.
- A row with a *hole* stops it, where R would drop the row, since it might be the one that breaks a combination. One click removes those rows. A hole is a blank, a mark for a missing value, or something like `log(0)`, in a fixed effect, a column or the outcome.
- The marks for a missing value are `NA`, `<NA>`, `NaN`, `nan`, `N/A`, `n/a`, `#N/A`, `NULL`, `null` and `.`. Any other, such as `None` or `-`, is a level in a category, in a fixed effect, and in an outcome that's all text.
- An outcome may be all text, but text among its numbers or amounts is a hole, such as `None`, `Inf` or `-`, and the page quotes it. `factor(trips) ~ …` gets past it, and so does a comparison by `==` or `!=`. An `8,5` that isn't read is a hole only once the words have gone, and only if some other outcome is read as a number.
- The outcome isn't needed if the sample lacks one of its fields, or if it's blank or marked as missing on every row. Nor is any other value that no column or fixed effect uses.

### Verdicts

Fixed effects come before every column. Without rows, no column has a verdict.

- A column is **Absorbed** if fixed effects reproduce it alone. A column of exact zeros is redundant instead, as after multiplying by 0.
- It's **Redundant** if it takes earlier columns, with or without fixed effects, as in `fare = 2 × price + city effect`. A combination uses no column that's absorbed, redundant or short of rows.
- It has **Too few rows** if the columns and fixed effects of its combination could reproduce any column at all on these rows, as when it takes as many columns as there are rows. That goes for rounded columns too, and twice a column with too few rows has too few as well. The baseline can change how many columns a combination takes, and so whether it's this or Redundant.
- It's **Too close to call** if earlier columns and fixed effects match it to within `lm`'s tolerance, and a **Near miss** if they explain it with an R² of 0.9999. Both are worked out in floats, and their equations have no columns if fixed effects come that close alone.
- An equation names the set of fixed effects that's enough and has the fewest groups in all. A tie goes to the set whose earliest member is written first, and then its next. So `a + d` comes before `b + c`, and before `b` alone.
- **Check every row** is under each redundant or absorbed column, and shows the exact value of each row's groups. Where several sets of values would do, it shows one.
- A repeated row counts as a row. So a fee that's the same on two Austin rows is redundant, and repeating one row of a short sample turns columns with too few rows into redundant ones, which can be [slow to find](#whats-still-slow).

### Rounded columns

A column with a logarithm, root or exponential in it is *rounded*, and no exact combination uses it.

- It's absorbed if it never varies within a group of one fixed effect, which is chosen as above. So `log(a)` is absorbed where `a` is always 1, though it's all zeros. A group's value is written as in `city[Austin] = log(960000) ≈ 13.77`.
- If it needs two fixed effects together, or earlier columns, it's at most too close to call.
- A fixed effect whose groups all have one row can't absorb it, and doesn't change its verdict. That's usually "Too few rows", but a column that city and week come close to together is still too close to call beside `city^week`.
- "Never varies" is about exact values, whatever the floats say. So `log(population)` isn't absorbed if one row's population differs in the twentieth digit, and `I(log(fare) - log(km))` is absorbed if the fare for a kilometer never varies.
- The page knows the usual laws of logarithms, roots and powers, but no method can see every equality. Where rows have different numbers, it misses some, such as `log(36) / log(6)` and `log(100) / log(10)`, and it gives up on a product of over 200 terms. Such a column is left to the floats, and so is usually too close to call.
- Floats decide a comparison of rounded numbers, as in `I(log(km) > 1)`, and the levels of a `factor()` of them. The result then counts as exact. So `I(sqrt(a)^2 == a)` is FALSE where `a` is 2, as in R, and a column can be called redundant or absorbed on the strength of that.

## What can go wrong

A printed table can be misread without a word in these ways. Commas or tabs cure them all.

- Every row has a value with a space. If that value is in the first field, its first word is lost. The fields shift if a name has a space too, or if nothing is lined up and the first field rises like labels.
- A name has a space or a field is empty, and the labels don't show: nothing is lined up, or the header has lost its indent and the table is too narrow or too even for the [rule above](#pasted-rows). The fields then shift.
- It has labels and just one field. Each label is then read as part of its value, which makes a category.

Other rows can be misread too.

- Quotes work as in CSV, even in a field that isn't used, so two ditto marks (`"`) join their rows.
- The decimal mark can be guessed wrongly from a field that only looks like numbers, such as versions like `4.12`, or addresses that all have three digits after each point. The outcome has no card to say that `1.200` was then read as 1.2.
- One word keeps a field from settling the mark, so between tabs its `8,5` may be text, and `log()` of it a hole, until that word is mended.
- If a word among a term's numbers takes the model past 200 columns, there's no card, and nothing names the word.

The page has three more known limits.

- `I(promo == TRUE)` on `T` and `F`, `I(p == 8)` on `8 €`, and `I(month == "3")` on `3.0` are false on every row, and so "Redundant".
- The summary doesn't count "too close to call" when any column is redundant, though both are listed below it.
- If `y ~ .` is typed before there are rows, a later typo brings back an older formula.

## What's still slow

A check's time goes by the size of the matrix and the length of its exact weights. These times are from Chromium, and vary by half from run to run.

- On 500 rows, a model of up to 200 columns usually takes one to three seconds, even with a baseline that has few rows, or beside fixed effects for 250 drivers and 25 weeks. With 190 columns beside four fixed effects of 120 groups each, it takes up to five.
- A combination of many numeric columns has weights of hundreds of digits, which are slow to find, and freeze the page as they're drawn. `y ~ .^2` on 19 prices and 100 rows, one of them repeated, took 76 seconds and froze for the last 21. Removing the repeated row cures it. A level with more slopes than rows is slow too: 99 slopes on 50 rows took 46 seconds and froze for 6.

A check is done in a background worker unless the sample is small and its numbers are short, so typing goes on. These still hold it up:

- Drawing 200 columns takes about half a second, and **Check every row** on that many takes up to two.
- A small sample can have long weights all the same. The worst that was tried took 2.6 seconds, with 37 quotients on 20 rows, one of them repeated.
- A variable such as `I(log(fare) - log(km))` needs algebra on every row, which adds about 0.15 seconds on 500 rows, even where the check is done on the spot.

## The proofs in full

The proofs cover what the page works out, and not what it draws, which tests in a browser read back. No proof says that the page never crashes, that it answers quickly, or that it accepts a formula or a sample.

### The same interaction written in two orders appears only once

It's proved that:

- `a:b` and `b:a` make the same term, and no two terms have the same variables;
- no two columns multiply the same variables at the same levels;
- no two variables have the same name, and nor do two levels of a category;
- no two fixed effects have the same fields, in whatever order, and there are at most four.

Reading the formula, giving two spellings such as `log( a )` and `log(a)` one name, and expanding the shorthand into terms are only tested. The expansion is compared with a plain definition of R's rules, on every formula that joins up to three letters, 0s and 1s, and on generated ones that nest `+`, `-`, `*`, `/`, `:`, `%in%`, `^` and parentheses.

### A column is called redundant or absorbed only with an exact combination that reproduces it on every sample row

A combination has a weight for each of its columns, and a value for each group of its fixed effects. A search proposes combinations, working modulo primes, and each is checked on every call, in exact fractions. A rounded value has no such fraction, so a rounded column is absorbed by a rule of its own, which comes last here.

About the verdicts, it's proved that:

- the check accepts a combination just when it uses only earlier columns, involves no rounded value, and equals the column on every row;
- no column is called redundant without such a combination, and no unrounded column is called absorbed without one that's made of fixed effects alone;
- a redundant column's combination takes fewer columns than the sample has rows, and takes no column whose verdict is "Too few rows";
- the list of findings has every redundant or absorbed column, and calls no other column so. It gives the very weights, fixed effects and values of groups that were checked.

About the rows that are checked, it's proved that:

- the matrix has one row for each row that was read from the sample, in order, under that row's line number;
- each unrounded entry is exactly the product of its column's parts on that row. A number's part is its value in the field that the formula names. A level's part is 1 if the row has that level, and otherwise 0;
- every level in the sample is listed, so no row passes for the baseline by being overlooked;
- two rows are in the same group just when they have the same value in each of the fixed effect's fields;
- nothing is checked if a row is missing one of those values, or if some rows have every field of the outcome and others are missing one;
- nothing is checked if the outcome is just a field's name, and the field has a number or an amount on one row, and a word on another. Telling the two apart is only tested.

All of that is about the rows as the page read them. If it misreads a number, or takes a mark for a missing value to be a level, the verdict can be wrong for your data. Those cases are listed under [what can go wrong](#what-can-go-wrong).

These are only tested:

- reading the pasted text into rows, numbers and missing values, choosing the decimal mark, saying why an amount wasn't read, and stopping at marks between thousands;
- deciding whether a variable is a number or a category, and which numbers are the same level or group, as `8` and `8.0` are;
- working out a call such as `log(price)` or `I(km / minutes)`, though it's proved to be done on the right row, and an exact sum, product or inverse is proved to be right;
- that an outcome which can't be worked out, such as `log(0)`, stops the check, that text does so inside `I()` too, and that no value is rounded or stops the check without need;
- that a column which fixed effects or earlier unrounded columns reproduce is never passed as fine;
- which of "Absorbed", "Redundant" and "Too few rows" such a column gets, which fixed effects are named, and that no equation uses an absorbed column;
- counting a fixed effect's groups, and those with just one row;
- the verdicts "too close to call" and "near miss";
- writing an equation and its arithmetic out.

Tests compare the exact verdicts with determinants on generated matrices, and with a slow model that writes every group out as a column, on generated samples of up to ten rows.

For a rounded column, algebra compares the exact values that its entries stand for, such as `log(960000)`. Taking the algebra's answers and the counts of groups as right, it's proved that:

- the column is absorbed just when some fixed effect has fewer groups than there are rows, and within each group the column never varies, or none of its parts does;
- of those fixed effects, the one that's named has the fewest groups, and on a tie is the first.

The algebra is only tested, and so is putting a row's numbers into it. It's tested against whole numbers on products of logarithms, roots and exponentials, against floats on generated expressions, and on values that differ though their floats don't.

No proof covers the floats that decide a [comparison of rounded numbers](#rounded-columns), or the levels of a `factor()` of them.

### Changing a baseline updates every explanation that depends on it

The proofs cover the baseline and the columns. That the explanations follow them is only tested, though none is stored: each is written afresh from the current baseline. It's proved that:

- a chosen level is its category's baseline, for as long as it's one of its levels;
- each term has just the columns that R's rules call for, as model/column_rules.stet states them. So a category in a term has either a column for every level but its baseline, or one for every level. Beside fixed effects, the rules are those for a model with an intercept, and the intercept alone has no column. That these are R's own rules is neither proved nor tested;
- in a model with an intercept, a category that's a term by itself has a column for every level but the baseline. An interaction has none for the baseline either, if the rest of it is also a term, as in `price * city`.

The order of the columns and levels is only tested, and with it which level is the baseline until one is chosen. So is that a click reaches the model, and that the sentences, sketches, equations, matrix and combinations on the page follow it. Before an answer from the background worker is shown, the page checks that it's for the current formula, rows and baselines. Tests try that without a real worker, and test/speed.mjs times a few checks with one.

On generated formulas, tests check that choosing a baseline gives the same words and equations as listing that level first. They also carry out the comparison that each sentence is written from, and check that it gives that coefficient and no other, and has no needless condition.

## The code

    stet test           # needs Chromium
    stet test --scripts # also times the largest checks in the built page
    stet prove          # commit proofs/, where it keeps the proofs that were slow to find

The code is all in site/src, and the first six folders below have no state or views. The files named `*_rules.stet` only say what's to be proved, and never run. They and the tests' slow models are kept apart from the code that they check, so that one slip can't change both.

| Where | What it does |
|-|-|
| formula/ | It turns text into terms and fixed effects. |
| numbers/ | It has exact fractions, numbers that remember being rounded, the algebra that compares what they stand for, and how a spreadsheet writes them. |
| sample/ | It turns pasted text into rows. sample.stet has printed.stet or separated.stet cut the text into a grid, decimal_mark.stet settle the mark, and notation.stet read the numbers. cells.stet says what counts as a number, and strays.stet finds text among numbers. |
| model/ | It works out variables, baselines, columns and groups. |
| meaning/ | It finds the comparison that each coefficient equals, the equation for each choice of levels, and the words on the cards. |
| redundancy/ | It checks the rows, starting from audit.stet. entries.stet fills the matrix, and outcome.stet finds the outcome's holes. search.stet proposes combinations, and combination.stet decides on them. verdicts.stet gives each column its verdict, and findings.stet words it. |
| workspace.stet, checking.stet, sharing.stet, draft.stet, examples.stet | They hold the page's state, and the examples that it can start from. |
| app.stet, views/ | They draw the page. |

The page uses Stet's look, data table, code field, uploads, icons, tabs, menus, dialog and toasts. The formula is in a plain text area and not a code field, because a long one has to wrap. Baselines are buttons, or the browser's own list if there are many, and not a combobox, so that changing one is usually a single click.
