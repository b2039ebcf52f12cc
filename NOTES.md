# Notes

## Open questions
- **What is the house shorthand, exactly?** SPEC.md shows only `4/6x400g`. The spellings for ranges (`2x4.5-5.5kg`) and drained weights (`6x400g (dr 240g)`) were chosen here, so compare them with real price lists.
- **Does "ranks offers by usable quantity" mean by value or by size?** Buyers are comparing prices, so the default is the price of a usable unit. `--by quantity` puts the largest usable case first.
- **Can a slash be a fraction?** Here it always means nesting. A code that ends in halves, thirds, quarters or eighths of a unit (`1/2gal`, `3/8lb`) is refused, since reading half a gallon as two would leave the kitchen short. So are 1/2 to 1/16 after another count (`40x1/5lb`). Others are taken as nesting, so `1/5lb` is one item of 5 lb, and `20x2/5lb` is 40 of them.
- **Are gallons, quarts, pints and fluid ounces US or imperial?** They're US here.
- **Are variable-weight packs billed by the case or by weight?** Every price here is for one case.
- **Which is right when a label's drained weight and the ingredient's details disagree?** A drained weight above what the volume weighs at the density is refused, since a slip such as `720ml (dr 4kg)` would win the order and leave the kitchen short. Beside a count, as in `10ct (dr 9kg)`, it's believed whatever the `piece_weight`, since pieces differ among suppliers. That counts as 9 kg even if a piece is 25 g. Refusing it would catch the slip, but would also refuse a supplier whose pieces are just larger.
- **Does a fixed drained weight hold for a variable-weight item?** Here `400-450g (dr 240g)` gives exactly 240 g. It could be refused, unless the drained weight is a range too.
- **Do parts of usable pieces add up?** Here they do: a 1 kg case of 300 g pieces holds 3.333, so three cases cover 10. The yield reduces a count too. Rounding each case down would order four.
- **Are sheets ever typed by hand, and not exported?** An unquoted price of `1,250.00` reads as 1 if the rest fills a named column such as `notes`. Refusing extra columns would catch it.

## Rules that must always hold
1. Weight and volume are never compared unless I've supplied a density.
2. A variable-weight pack keeps its range. It never turns into an average.
3. My order covers my need even if every case comes in at the low end, and has no case more than that takes.
4. Every accepted code keeps exactly the same counts after the old formatter rewrites it.
5. An unclear unit is settled by the ingredient's details, or I'm told. It's never guessed.
6. A worse buy is never ranked above a better one, and no offer drops out without a word.
7. Ditto marks never make a row vanish without my being told.
8. A listed grade is never counted as a pack, and a yield that may be a fraction is never guessed.
9. Names come out as I wrote them, whatever is in the next column.

## Other rules
- In a code, capitals and spaces between the parts don't matter, nor do periods in a unit. A period in a number is always a decimal point, so `1.000g` is one gram.
- A code is refused as a grade if its last count and its fixed size, in `ct` or with no unit, are joined by a slash and are 13/15, 16/20, 21/25, 26/30, 31/35, 31/40, 36/40, 41/50, 51/60, 61/70 or 71/90. Earlier counts and a drained weight make no difference.
- Can numbers such as `6/#10` are refused, but `6/10#` is six items of 10 lb, and `6-10#` is one of 6 to 10 lb.
- Counts and amounts are above zero, and so are prices and needs. An amount has at most 6 decimal places and a price 2. A number that doesn't fit is refused, never rounded.
- Pieces come whole: `2.5dz` is accepted, and `2.5ct` isn't.
- A drained weight needs its own unit of weight, and its `oz` is always a weight. If the size is a weight too, or a volume of an ingredient that has a density, neither end of the drained weight may be above the same end of the size.
- If a pack gives a count and a drained weight, the count is used when pieces are wanted.
- Tied offers keep the order of their sheet, and an order takes the first of them.
- A need has to name its unit, since `bare_unit` is only for pack codes. A need that's a range is covered to its high end.
- Each row of needs is ordered by itself, from a single offer, even if two rows name one ingredient. The total leaves out needs that were reported.
- `order` reports every offer that it can't read, but it only measures the offers of ingredients that are needed.
- Ingredient names and headings match in any case. A name that's listed twice, an unknown column, a cell with no heading or a bad cell in the sheet of ingredients stops the command. The other sheets may have extra columns.
- A cell with a line break and at least as many commas as the row of headings is taken for ditto marks (`"`), and stops the command. Blank headings count, and the headings' own cells are checked too.
- Three marks on one line, or marks in a short row, swallow fewer commas. So a row also stops the command if, among its cells that have a comma or a line break at both ends, one holds a line break and one starts or ends with a comma.
- A number can't have a comma. An unquoted `1,250.00` that spills into a column with no heading is read as one cell, and so is refused. So is a pack, a need or a price that ends in a digit, directly before such a cell that starts with one, unless it's a price that ends in a point and two digits.
- Amounts are printed to at most 3 places and unit prices to 4, rounded to the nearest. A small one gets more places, to keep three significant digits. Ranks and orders use the exact values.
