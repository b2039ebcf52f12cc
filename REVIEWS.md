# Reviews

## 2027-01-08, at dbdccd6
I ran the built program on odd codes, prices, `per` cells, headings and names, on ditto marks, on sheets that were empty, doubled, cut short, piped or linked, and on the limits that README.md lists. A separate exact model agreed with every case price, rank and cost of `rank`, `order` and `buy`, on 3,000 random offers that mixed `per`, ranges, draining and conversions. Nothing panicked or was slow: `rank` took 8 s on 200,000 offers, and `buy` 4 s on 1,000 offers of one ingredient.

### Bugs, worst first
Each one exits with 0 and reports nothing.

**1. A no-break space beside the heading `per` makes every price a price by the case.** With brisket in `lb` and a need of `90lb`, write the offers by:

```
printf 'ingredient,supplier,pack,price,per\302\240\nbrisket,Harbor,4x12-16lb,4.89,lb\nbrisket,Valley,48lb,200.00,\n'
```

- Right: two cases from Valley for 400.00, as with a plain space there, or else a refusal. Harbor's case can be billed at 312.96, and rule 13 in NOTES.md says that the price shown is never less. Such spaces come with text pasted from a web page, the buyer can't see them, and the program ignores them around any other cell.
- Got: `order` and `buy` take two cases from Harbor for **9.78**, which can be billed at 625.92. `rank` puts Harbor first, at 4.89 a case, and does so too if the space is before the heading.

**2. A ditto mark still loses a row if a word follows it, or an inch mark closes it.** Every row of these needs has all its cells, and each ingredient has a good offer:

```
ingredient,need,cook,station,day
rice,10kg,Ann,grill,Friday
flour,30kg,","," pm
sugar,5kg,",","
```

- Right: sugar is ordered, or the buyer is told, by rule 7. This isn't the "one case" that README.md says is missed, which needs short rows and a mark at the start of one.
- Got: `order` buys rice and flour, and **no sugar**. An offer is lost in the same way, and a dearer one wins.
- Under `ingredient,need,day,notes`, the second row is also lost from `flour,30kg," pm` followed by `sugar,5kg,",urgent`, and from `flour,30kg,"` followed by `tortilla 12",5dz`.

**3. A ditto mark that a spreadsheet saved becomes a supplier.** CSV writes a cell that holds `"` as `""""`. Run `buy` for one case of each of these:

```
ingredient,supplier,pack,price
rice,Harbor,10kg,20.00
flour,"""",10kg,10.00
sugar,Valley,5kg,8.00
brisket,"""",48lb,200.00
```

- Right: the command stops, as README.md says it does for ditto marks, or the two rows are reported, as they are for that mark under `per`. By rule 12, each case is under its own supplier.
- Got: Harbor's flour and Valley's brisket make **one order of 210.00 from a supplier named `"`**. Harbor's order has only the rice, and Valley's only the sugar.

### For the owner to decide
These follow the written rules, but can hurt a buyer, and none is reported.
- **Half a sack of stock counts as two.** `1/2 x 25kg` is 50 kg, so a need of 40 kg buys nothing. Only a slash just before the size is checked for a fraction, and README.md doesn't list this limit. Stock of `1/10kg` is 10 kg.
- **Units under another heading are ignored.** Under `price per`, 25 kg at 0.80 a `kg` costs 0.80. They're ignored under a blank heading too, and `""` typed as a ditto under `lb` means a case.
- **Pieces can be priced as lighter than their own drained weight.** `10ct (dr 1kg)` of 25 g pieces, at 10.00 a kg, is shown as 1 kg for 2.50, and ranks above 1 kg at 8.00. A case that drains to 1 kg would be billed at least 10.00.
- **A `per` of `oz` ignores the pack's unit.** For honey (`liquid`, density 1.42), `6x5lb` at 0.30 an `oz` is 97.22. By weight it's 144.00.
- **`order` can pass over what `rank` puts first**, which is the open question in NOTES.md. For 48 lb it takes `48lb` at 5.50 a pound over `4x12-16lb` at 4.89.
- **An item is never taken for a piece.** With a `piece_weight` of `12-16lb`, a need of `4ct` buys two cases of `4x12-16lb`.
- **A code that a spreadsheet made into a date is read.** With a `bare_unit` of `g`, `4/6/2027` is 48.648 kg, and ranks first.
- **A sheet that's cut short in its last cell is believed.** A price of `20.00` that's cut to `2` wins.

The limits that earlier tickets settled still work as README.md says. The costliest that I tried: `16/20x5lb` is 1,600 lb, `10/15ct` is 150 pieces, `20x2/5lb` is 200 lb, `720ml (dr 4kg)` gives 4 kg, a yield of `1.5` buys 67 cases for one case's weight, and an unquoted `1,250.00` before `notes` is 1.00.

## 2027-01-08, a second review, at 42963f9
The code hasn't changed since the review above, so its three bugs are still open. I looked elsewhere: at `read` and the command line, abbreviations in codes, suppliers' spellings, encodings, one sheet pasted under another, mixed needs, ties, and the calls to Python. These showed no fault:
- **The two parsers** agreed on 100,000 mistyped codes, apart from the refusals that NOTES.md lists. In a scratch copy, an old formatter that swapped the counts was caught after a rebuild.
- **Ties.** `buy` chose the same cases as a brute-force search for 1,500 ingredients whose offers mostly had one price a kilo.
- **The Python.** The program works through a link, and with a stray `PYTHONPATH`. If the Python is paused for 35 s, it waits. If it's missing or killed, the command says so and prints no table, though a kill ends in a panic, with an exit code of 101 that README.md doesn't list.
- **Size.** `buy` took 3 s on 100,000 rows each of needs and stock in mixed units. A million blank rows, 16,384 columns and a code of 20,000 levels each took under a second.

### Bugs, worst first
Each one exits with 0 and reports nothing. The ingredients are examples/ingredients.csv.

**1. The period of `dr.` becomes a decimal point, so 240 g drains to 0.24 g.** Run `order` for `chickpeas,10kg` with:

```
ingredient,supplier,pack,price
chickpeas,Harbor,4/6x400g (dr.240g),21.60
```

- Right: two cases for 43.20, as for `(dr 240g)`, or else a refusal, as for `(dr. 240g)`. README.md does say that a period is always a decimal point, but it's warning of `1.000g`. This period ends an abbreviation, and NOTES.md says that spaces between a code's parts don't matter.
- Got: **1,737 cases for 37,519.20**. Among the rest of examples/offers.csv, the offer just loses, and Valley is paid 59.40 with no sign of a fault. `(dr.2kg)`, `(Dr.66oz.)` and `(drained.240g)` are misread too, and so is stock. The old parser agrees, so its check passes.

**2. With two sheets of stock, the first is dropped.** Under `ingredient,have`, fridge.csv has `brisket,30kg` and pantry.csv has `olive oil,6x5l`.

```
tmp/main buy examples/ingredients.csv examples/offers.csv examples/needs.csv --stock fridge.csv --stock pantry.csv
```

- Right: exit code 2 for a wrong command line, since `buy` takes one such sheet, or else both are counted, for 124.80 and no brisket. Many commands let the last option win, but here that loses food that the buyer listed. An extra sheet with no `--stock` before it is refused.
- Got: **421.80, with three cases of brisket that aren't needed**. With the sheets swapped, it buys 244.00 of oil instead. The first sheet needn't even exist.

**3. A no-break space inside a supplier's name splits its order.** Run `buy` for one case of each of these:

```
printf 'ingredient,supplier,pack,price\nchickpeas,Harbor Foods,10kg,20.00\ncream,Valley,1l,5.00\nlemons,Harbor\302\240Foods,10kg,30.00\n'
```

- Right: one order of 50.00 from Harbor Foods. README.md says that each supplier is listed once, and the buyer can see no difference between the names, in the sheet or in the table.
- Got: **two orders from `Harbor Foods`**, of 20.00 and 30.00, with Valley's between them. The total is right. An invisible U+200B or U+200E after the name does the same.

### For the owner to decide
These follow the written rules, but can hurt a buyer.
- **Stock's unit is ignored if it's in its own column.** With a `bare_unit` of `kg`, `rice,500,g` under `ingredient,have,unit` is 500 kg, so a need of 40 kg buys nothing. That isn't reported, though a need with no unit is.
- **Any density is believed.** Oil at `7.6`, which is its pounds in a US gallon, orders one case of `4x1gal` for 100 kg. It takes eight.
- **A sheet that's pasted under another takes the first one's headings.** If the second has `per` where the first has `notes`, brisket at 4.89 a `lb` is ordered at 4.89 a case. Stock that's pasted under the needs is bought. The exit code is 1, but only the second row of headings is reported, as an unknown ingredient.
- **Mixed needs make `buy` count the same pieces as both heavy and light.** Take lemons of `100-125g` with a `unit` of `kg`, and offers of `100ct` at 40.00 and `1kg` at 5.00. For needs of `400ct` and `1kg`, `order` takes 400 lemons and the kilo for 165.00, and `buy` takes 500 and the kilo for 205.00.
- **A need that's reported still changes the others.** For those lemons, stock of `100ct` covers a need of `100ct`. Add a need of `1l`, which is reported and left out, and `buy` orders more lemons.
- **A lean ratio is read as nesting**, as a grade is. Ground beef in `80/20x10lb` is 16,000 lb.
- **A name's unquoted comma can make it another ingredient.** Before a column with no heading, an offer of `flour, rye` is bought as `flour`, though both are listed.
- **A shortfall that's too small to print buys a case.** With `22.046lb` in stock, `buy` shows a need of 10 kg, stock of 10 kg, and 10 kg bought.
- **Rounding a case's price up can change its rank.** `100g` at 1.21 a kilo ranks below `25kg` at 1.25.
