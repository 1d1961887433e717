# Reviews

## 2027-01-08, at 75180f7

Four bugs, each seen in the built page in Chromium. None is in the last ticket's work.

### Bugs, worst first

**1. An IP address in a field that isn't used turns 1,200 into 1.2, without a word.** Use `y ~ meters + cm` on:

```
meters,cm,ip
"1,200",120000,172.217.164.110
950,95000,10.0.0.1
"2,400",240000,10.0.0.2
700,70000,10.0.0.3
```

- Right: the check stops at line 2's `1,200`, as it does if that row's address is `10.0.0.4`. README.md takes the comma for a decimal mark only if the sample "plainly uses" it so, and this CSV has no decimal comma. Written as 1200 and 2400, the rows give `cm = 100 × meters`.
- Seen: "No exact duplicates in the 4 sample rows", no remark, and 1.2 and 2.4 in the design matrix.
- A field of lists, with `"6,7"`, `"1,2,3"` and `5`, does the same in place of the addresses. The address also gets a plain CSV refused if its only decimal is `8.125`, which "could mean 8.125 or 8125".

**2. Three quotients beside one small fixed effect freeze the page, for up to 80 seconds.** Use `y ~ I(fare/km) + I(tip/km) + I((fare+tip)/km) | city` on these 500 rows, whose km has the 15 digits that R writes:

```python
print("city,fare,tip,km")
for i in range(500): print(f"{'ABC'[i % 3]},{5 + i % 37},{i % 7},{(i + 1.5) ** 0.5:.15g}")
```

- Right: an answer in a second or so, and a page that responds meanwhile. With `+ city` in place of `| city`, the same equation takes 0.1 seconds. README.md says that slow quotients are "done in a worker", and that no run froze the page for over half a second.
- Seen: the tab is frozen for 30 seconds, and a reload freezes it for as long again. With 7 digits it's 6 seconds, and with 4 it's 1.7. With fare, tip and km all random floats, written in full as pandas does, it's 80.

**3. A baseline with few rows makes the check take minutes, where another baseline takes a second or two.** Use `y ~ city * (a+b+c+d+e+f+g+h+i)` on these 500 rows, none of them repeated:

```python
import random; random.seed(1)
print("city,a,b,c,d,e,f,g,h,i")
for n in range(500):
    print(f"c{0 if n < 5 else 1 + n % 19:02}", *(round(random.uniform(5, 60), 2) for _ in range(9)), sep=",")
```

- Right: five redundant columns, in seconds. With c01 as the baseline, that takes 1.5. README.md puts slow combinations down to a repeated row in a short sample, and its cure doesn't apply here.
- Seen: "Checking the sample rows…" for 96 seconds beside another run, and for 64 on a like sample alone. With 13 decimals there was no answer after 7 minutes. The page stays usable.
- So too for plain `y ~ zone * price`, with 100 zones on 500 rows and one row in the first zone: 7 seconds for prices in cents, and 56 for floats in full.

**4. An outcome of `null` or `n/a` counts as a value, and hides an absorbed column.** Use `trips ~ fee | city` on:

```
trips,city,fee
10,A,5
12,A,5
9,B,7
11,B,7
null,B,8
```

- Right: line 6 is a hole, as it is with `NA`. README.md calls "a mark such as `NA`" a hole, in the outcome too. No fit can use that row, and without it fee is absorbed by city.
- Seen: "No exact duplicates in the 5 sample rows", and no remark. The same goes for `n/a`, `None`, `#DIV/0!`, `Inf` and `-`. Stray text among a term's numbers at least gets a remark on its card.

### For the owner to decide

I saw each of these. README.md or the last closing note names the first six.

- **Should a field that isn't used decide the decimal mark?** Between semicolons, an app version such as `4.12` makes `1.200` meters 1.2, without a word. Without that field the sample is refused. It's bug 1's harm, from a value that does look like a decimal.
- **Should a printed table lose a first word silently?** If every row's first value has a space, `New York` and `West York` become one group, so a column that city absorbs is passed as fine.
- **Should floats make a column redundant?** `I(sqrt(a)^2 == a)` is "Redundant", as 0 on every row, where a is 2, 3, 5 and 7. Likewise `factor(log(fare) - log(km))` has eight levels on the ticket's rows, where there are three values, and two are "Redundant".
- **Should a repeated row count?** In `y ~ a + b` on the rows `1,5` and `2,3`, b has too few rows. Repeat the second, and it's "Redundant".
- **Should the summary count "too close to call" beside a redundant column?** `y ~ log(a) + a + I(2*a)`, where a is 2, 3, 2 and 3, says "1 is redundant", though software would drop two. Both are listed below it.
- **Is `0 + price:city + price:service` right?** Someone with R should run it. As I recall R's source, service would keep all its levels, and here it loses its baseline. I had no R to try.
- **Should `I(month == "3")` match `3.0`?** It doesn't, so it's "Redundant", as 0 on every row, while `factor(month)` shows the level `3`.

### What I tried, and found sound

- The last ticket's formulas, a difference in the twentieth digit, the equality that the algebra is said to miss, and **Check every row** on rounded columns.
- 1,500 generated formulas with up to three fixed effects, on 4 to 25 rows, read from the page and compared with 120-digit arithmetic. Every exact equation held, none used an absorbed column, and no column that's constant within groups was missed. Two dependent columns passed as fine, each after a `log(year)` that was too close to call. Software would drop that one in their place, so I don't count them.
- The sentences for a dozen models, with interactions, squares and fixed effects. 2,500 random formulas raised no error.
- Twenty layouts of pasted rows, a paste of 50,000 rows, 300 fields, the matrix's CSV, and its pages as rows shrink.
- A chosen baseline as levels come and go, a new baseline while the worker is busy, and a link with odd text, followed by Undo and Back.

## 2027-01-08, second review, at 10f81c8

Three more bugs, each seen in the built page in Chromium. The code hasn't changed since the review above, so its four stand too. I had no R or pandas, so the printed tables are typed in their layouts.

### Bugs, worst first

**1. A printed table with a space in a name, or with an empty field, is read one field off, without a word.** Use `trips ~ price + fee` on either of these, the first as pandas prints it and the second as R does:

```
   trips  price  fee pickup zone
0    412    8.5    5     Airport
1    365   11.0    5    Downtown
2    448    9.0    5     Airport
3    301   14.0    5     Midtown
```

```
  trips price fee coupon
1   412   8.5   5
2   365  11.0   5
3   448   9.0   5
4   301  14.0   5
```

- Right: `fee = 5 × (Intercept)`, as with the name `pickup_zone`, or else a refusal, as when one row has a coupon. README.md says that just two misreadings remain, "both where every row has a value with a space". No value here has one.
- Seen: "No exact duplicates in the 4 sample rows", and no remark. In the design matrix, price is 412, 365, 448 and 301, and fee holds the prices.
- It also makes a false "Redundant", which SPEC.md rules out. Swap the first table's price and fee columns, and `trips ~ price` gives `price = 5 × (Intercept)`, though price runs from 8.5 to 14.

**2. A category of many levels, beside a number that's fixed for each level, takes from 40 seconds to 6 minutes.** Use `y ~ zone + lat` on these 500 rows, whose floats are written in full:

```python
import random; random.seed(1)
lat = [random.uniform(30, 40) for _ in range(190)]
print("zone,lat,fare,km,minutes")
for i in range(500):
    print(f"z{i % 190},{lat[i % 190]},{random.uniform(5, 60):.2f},{random.uniform(1, 30)},{random.uniform(3, 60)}")
```

- Right: lat is redundant, in a second or two. `y ~ lat | zone` takes 0.4 seconds, and `y ~ zone + I(fare/km) + I(fare/minutes)` takes 1.3. It's the model of the example "Fixed effects swallow a fee", with more levels, and README.md doesn't list it as slow.
- Seen: "Checking the sample rows…" for 37 and 52 seconds in two runs, and for 39 more after a change of baseline. With `+ I(fare/km) + I(fare/minutes)`, which have no part in the equation, it took 349 seconds. The answers were right.
- It's like bug 3 above, so try both after a fix. But this needs no interaction, and another baseline didn't help.

**3. One stray word in a large sample's numbers blanks the page, and nothing points to it.** Use `trips ~ price` on:

```python
print("trips,price")
for i in range(300): print(f"{i % 50},{'n/a' if i == 99 else 5 + i / 4}")
```

- Right: the page names the value or its line. On the first 150 rows it says "It's a category because “n/a” isn't a number", and README.md promises such a card for an amount that isn't read. With `NA` it names line 101.
- Seen: only "price takes this past 200 columns, which is too many to show", under the formula, and "Type a formula" in place of the results. Price has no card, and nothing says that it became a category, or why. A number makes one column, so the message sends the user to the formula, which is sound.

### For the owner to decide

I saw each of these. README.md names the first.

- **Should a printed table's fields shift silently?** Under `ride km zone`, the rows `1 4 San Jose`, `2 7 New York`, `3 5 San Jose` and `4 9 San Jose` give ride the kilometers, and make km a category of `San` and `New`.
- **Should a quote in a field that isn't used swallow rows?** Between tabs, ditto marks (`"`) in two rows' notes join those rows into one. If the second is the only row where fee varies within a city, fee is "Absorbed". That's how CSV reads quotes, but the only sign is a count of 4 rows for 5.
- **Should `==` compare a number with text silently?** `I(promo == TRUE)` on `T` and `F` is "Redundant", as 0 on every row, with no remark. So is `I(p == 8)` where p is written `8 €`.
- **Which formula should stay up during a typo?** Type `y ~ a` and then `y ~ .` with no rows, paste rows, and add a `+`. The page goes back to `y ~ a`, though it was just showing `y ~ .`.

### What I tried, and found sound

- 4,000 generated samples of odd cells, separators and spaces, under ten formulas, with the three tabs and **Check every row** opened. None raised an error.
- Files with a byte-order mark, CR LF or UTF-16, the same file twice, and **Remove incomplete rows** on rows that span lines. A file of nearly 1 MB came back whole from its link.
- A Markdown table, a tibble, a totals row and the same CSV twice. Each got a remark or wasn't checked.
- Six replacements in a row, each with its Undo, and Undo out of order. The list of many baselines as levels change, and after a reload.
- A quick formula after six abandoned slow checks, which took half a second. Sums of 290 parts in the worker. The sentences for seven models whose variables share a field.
