# Reviews

## 2027-01-08, at 75180f7

Four bugs, each seen in the built page in Chromium. None is in the last ticket's work.

### Bugs, worst first

**1. An IP address in a field that isn't used turns 1,200 into 1.2, without a word.** Use `y ~ meters + cm` on:

```
meters,cm,ip
"1,200",120000,172.217.164.110
950,95000,10.0.0.1
"2,400",240000,10.0.0.2
700,70000,10.0.0.3
```

- Right: the check stops at line 2's `1,200`, as it does if that row's address is `10.0.0.4`. README.md takes the comma for a decimal mark only if the sample "plainly uses" it so, and this CSV has no decimal comma. Written as 1200 and 2400, the rows give `cm = 100 × meters`.
- Seen: "No exact duplicates in the 4 sample rows", no remark, and 1.2 and 2.4 in the design matrix.
- A field of lists, with `"6,7"`, `"1,2,3"` and `5`, does the same in place of the addresses. The address also gets a plain CSV refused if its only decimal is `8.125`, which "could mean 8.125 or 8125".

**2. Three quotients beside one small fixed effect freeze the page, for up to 80 seconds.** Use `y ~ I(fare/km) + I(tip/km) + I((fare+tip)/km) | city` on these 500 rows, whose km has the 15 digits that R writes:

```python
print("city,fare,tip,km")
for i in range(500): print(f"{'ABC'[i % 3]},{5 + i % 37},{i % 7},{(i + 1.5) ** 0.5:.15g}")
```

- Right: an answer in a second or so, and a page that responds meanwhile. With `+ city` in place of `| city`, the same equation takes 0.1 seconds. README.md says that slow quotients are "done in a worker", and that no run froze the page for over half a second.
- Seen: the tab is frozen for 30 seconds, and a reload freezes it for as long again. With 7 digits it's 6 seconds, and with 4 it's 1.7. With fare, tip and km all random floats, written in full as pandas does, it's 80.

**3. A baseline with few rows makes the check take minutes, where another baseline takes a second or two.** Use `y ~ city * (a+b+c+d+e+f+g+h+i)` on these 500 rows, none of them repeated:

```python
import random; random.seed(1)
print("city,a,b,c,d,e,f,g,h,i")
for n in range(500):
    print(f"c{0 if n < 5 else 1 + n % 19:02}", *(round(random.uniform(5, 60), 2) for _ in range(9)), sep=",")
```

- Right: five redundant columns, in seconds. With c01 as the baseline, that takes 1.5. README.md puts slow combinations down to a repeated row in a short sample, and its cure doesn't apply here.
- Seen: "Checking the sample rows…" for 96 seconds beside another run, and for 64 on a like sample alone. With 13 decimals there was no answer after 7 minutes. The page stays usable.
- So too for plain `y ~ zone * price`, with 100 zones on 500 rows and one row in the first zone: 7 seconds for prices in cents, and 56 for floats in full.

**4. An outcome of `null` or `n/a` counts as a value, and hides an absorbed column.** Use `trips ~ fee | city` on:

```
trips,city,fee
10,A,5
12,A,5
9,B,7
11,B,7
null,B,8
```

- Right: line 6 is a hole, as it is with `NA`. README.md calls "a mark such as `NA`" a hole, in the outcome too. No fit can use that row, and without it fee is absorbed by city.
- Seen: "No exact duplicates in the 5 sample rows", and no remark. The same goes for `n/a`, `None`, `#DIV/0!`, `Inf` and `-`. Stray text among a term's numbers at least gets a remark on its card.

### For the owner to decide

I saw each of these. README.md or the last closing note names the first six.

- **Should a field that isn't used decide the decimal mark?** Between semicolons, an app version such as `4.12` makes `1.200` meters 1.2, without a word. Without that field the sample is refused. It's bug 1's harm, from a value that does look like a decimal.
- **Should a printed table lose a first word silently?** If every row's first value has a space, `New York` and `West York` become one group, so a column that city absorbs is passed as fine.
- **Should floats make a column redundant?** `I(sqrt(a)^2 == a)` is "Redundant", as 0 on every row, where a is 2, 3, 5 and 7. Likewise `factor(log(fare) - log(km))` has eight levels on the ticket's rows, where there are three values, and two are "Redundant".
- **Should a repeated row count?** In `y ~ a + b` on the rows `1,5` and `2,3`, b has too few rows. Repeat the second, and it's "Redundant".
- **Should the summary count "too close to call" beside a redundant column?** `y ~ log(a) + a + I(2*a)`, where a is 2, 3, 2 and 3, says "1 is redundant", though software would drop two. Both are listed below it.
- **Is `0 + price:city + price:service` right?** Someone with R should run it. As I recall R's source, service would keep all its levels, and here it loses its baseline. I had no R to try.
- **Should `I(month == "3")` match `3.0`?** It doesn't, so it's "Redundant", as 0 on every row, while `factor(month)` shows the level `3`.

### What I tried, and found sound

- The last ticket's formulas, a difference in the twentieth digit, the equality that the algebra is said to miss, and **Check every row** on rounded columns.
- 1,500 generated formulas with up to three fixed effects, on 4 to 25 rows, read from the page and compared with 120-digit arithmetic. Every exact equation held, none used an absorbed column, and no column that's constant within groups was missed. Two dependent columns passed as fine, each after a `log(year)` that was too close to call. Software would drop that one in their place, so I don't count them.
- The sentences for a dozen models, with interactions, squares and fixed effects. 2,500 random formulas raised no error.
- Twenty layouts of pasted rows, a paste of 50,000 rows, 300 fields, the matrix's CSV, and its pages as rows shrink.
- A chosen baseline as levels come and go, a new baseline while the worker is busy, and a link with odd text, followed by Undo and Back.
