# Reviews

## 2027-01-08, at dbdccd6
I ran the built program on odd codes, prices, `per` cells, headings and names, on ditto marks, on sheets that were empty, doubled, cut short, piped or linked, and on the limits that README.md lists. A separate exact model agreed with every case price, rank and cost of `rank`, `order` and `buy`, on 3,000 random offers that mixed `per`, ranges, draining and conversions. Nothing panicked or was slow: `rank` took 8 s on 200,000 offers, and `buy` 4 s on 1,000 offers of one ingredient.

### Bugs, worst first
Each one exits with 0 and reports nothing.

**1. A no-break space beside the heading `per` makes every price a price by the case.** With brisket in `lb` and a need of `90lb`, write the offers by:

```
printf 'ingredient,supplier,pack,price,per\302\240\nbrisket,Harbor,4x12-16lb,4.89,lb\nbrisket,Valley,48lb,200.00,\n'
```

- Right: two cases from Valley for 400.00, as with a plain space there, or else a refusal. Harbor's case can be billed at 312.96, and rule 13 in NOTES.md says that the price shown is never less. Such spaces come with text pasted from a web page, the buyer can't see them, and the program ignores them around any other cell.
- Got: `order` and `buy` take two cases from Harbor for **9.78**, which can be billed at 625.92. `rank` puts Harbor first, at 4.89 a case, and does so too if the space is before the heading.

**2. A ditto mark still loses a row if a word follows it, or an inch mark closes it.** Every row of these needs has all its cells, and each ingredient has a good offer:

```
ingredient,need,cook,station,day
rice,10kg,Ann,grill,Friday
flour,30kg,","," pm
sugar,5kg,",","
```

- Right: sugar is ordered, or the buyer is told, by rule 7. This isn't the "one case" that README.md says is missed, which needs short rows and a mark at the start of one.
- Got: `order` buys rice and flour, and **no sugar**. An offer is lost in the same way, and a dearer one wins.
- Under `ingredient,need,day,notes`, the second row is also lost from `flour,30kg," pm` followed by `sugar,5kg,",urgent`, and from `flour,30kg,"` followed by `tortilla 12",5dz`.

**3. A ditto mark that a spreadsheet saved becomes a supplier.** CSV writes a cell that holds `"` as `""""`. Run `buy` for one case of each of these:

```
ingredient,supplier,pack,price
rice,Harbor,10kg,20.00
flour,"""",10kg,10.00
sugar,Valley,5kg,8.00
brisket,"""",48lb,200.00
```

- Right: the command stops, as README.md says it does for ditto marks, or the two rows are reported, as they are for that mark under `per`. By rule 12, each case is under its own supplier.
- Got: Harbor's flour and Valley's brisket make **one order of 210.00 from a supplier named `"`**. Harbor's order has only the rice, and Valley's only the sugar.

### For the owner to decide
These follow the written rules, but can hurt a buyer, and none is reported.
- **Half a sack of stock counts as two.** `1/2 x 25kg` is 50 kg, so a need of 40 kg buys nothing. Only a slash just before the size is checked for a fraction, and README.md doesn't list this limit. Stock of `1/10kg` is 10 kg.
- **Units under another heading are ignored.** Under `price per`, 25 kg at 0.80 a `kg` costs 0.80. They're ignored under a blank heading too, and `""` typed as a ditto under `lb` means a case.
- **Pieces can be priced as lighter than their own drained weight.** `10ct (dr 1kg)` of 25 g pieces, at 10.00 a kg, is shown as 1 kg for 2.50, and ranks above 1 kg at 8.00. A case that drains to 1 kg would be billed at least 10.00.
- **A `per` of `oz` ignores the pack's unit.** For honey (`liquid`, density 1.42), `6x5lb` at 0.30 an `oz` is 97.22. By weight it's 144.00.
- **`order` can pass over what `rank` puts first**, which is the open question in NOTES.md. For 48 lb it takes `48lb` at 5.50 a pound over `4x12-16lb` at 4.89.
- **An item is never taken for a piece.** With a `piece_weight` of `12-16lb`, a need of `4ct` buys two cases of `4x12-16lb`.
- **A code that a spreadsheet made into a date is read.** With a `bare_unit` of `g`, `4/6/2027` is 48.648 kg, and ranks first.
- **A sheet that's cut short in its last cell is believed.** A price of `20.00` that's cut to `2` wins.

The limits that earlier tickets settled still work as README.md says. The costliest that I tried: `16/20x5lb` is 1,600 lb, `10/15ct` is 150 pieces, `20x2/5lb` is 200 lb, `720ml (dr 4kg)` gives 4 kg, a yield of `1.5` buys 67 cases for one case's weight, and an unquoted `1,250.00` before `notes` is 1.00.
