# Notes

## Open questions
None.

## Rules that must always hold
1. Weight and volume are never compared unless I've supplied a density.
2. A variable-weight pack keeps its range. It never turns into an average.
3. My order covers my need even if every case comes in at the low end, and has no case more than that takes.
4. Every accepted code keeps exactly the same counts after the old formatter rewrites it.
5. An unclear unit is settled by the ingredient's details, or I'm told. It's never guessed.
6. A worse buy is never ranked above a better one, and no offer drops out without a word.
7. No row, and no sheet that I name, is passed over without my being told.
8. A listed grade is never counted as a pack, and a yield that may be a fraction is never guessed.
9. Names come out as I wrote them, whatever is in the next column.
10. With `buy`, my stock and my order together cover the sum of every need that wasn't reported, even if everything comes in at its low end, and no case could be taken off.
11. No allowed way of covering a shortfall costs less. A way is allowed if it uses one offer, or two with at most 20 cases of one of them.
12. Every case that's bought appears once, under its own supplier, and the subtotals add up to the total.
13. A case that's within its label and the ingredient's details is never billed at more than the price that I'm shown, and that price is less than a cent above the most that I can be billed.
14. In a sheet with no `per` column, every price is by the case.
15. Spaces of every kind, U+200B to U+200F, U+2060 and U+FEFF around a heading never change an answer.
16. A listed fraction in my stock is never counted as packs.
17. The period of `dr.` is never a decimal point.

## Other rules
- The shorthand is as README.md gives it. Offers are ranked by usable price unless `--by quantity` is given, and volumes are US measures.
- A slash means nesting, but a code that ends in halves, thirds, quarters or eighths of a unit (`1/2gal`, `3/8lb`, `2/3-4lb`) is refused, and needs an x. So are 1/2 to 1/16 after another count (`40x1/5lb`). `1/5lb` and `20x2/5lb` are nesting.
- In a code, capitals and spaces between the parts don't matter, nor do periods in a unit. But `(dr .24kg)` needs its space, since `dr.` is refused.
- A grade from README.md's list is refused if it's a code's last count and its fixed size, in `ct` or with no unit. Earlier counts and a drained weight make no difference. With a weight it's nesting, as in `16/20lb` and `16/20x5lb`.
- Counts and amounts are above zero, and so are prices and needs. An amount has at most 6 decimal places and a price 2. A number that doesn't fit is refused, never rounded.
- Pieces come whole: `2.5dz` is accepted, and `2.5ct` isn't. But parts of usable pieces add up across cases, and the yield reduces a count too.
- A drained weight needs its own unit of weight, and its `oz` is always a weight. If the size is a weight too, or a volume of an ingredient that has a density, neither end of the drained weight may be above the same end of the size. Otherwise it's believed: beside a count, beside a range, and beside a volume with no density.
- If a pack gives a count and a drained weight, the count is used when pieces are wanted.
- A `per` of `oz` is settled by the ingredient's `form`, as in a code, and not by the pack's unit. `bare_unit` never settles a `per`, and `cs.`, `cases`, `pound` and `/lb` are unreadable.
- A case that's priced by a unit costs the written price times the most that it can hold before draining and trimming, rounded up to a cent. Pieces go by the high end of `piece_weight`, even beside a drained weight. That price has no upper limit.
- A usable price is the case's price over what's usable in a case that's billed that much. If the price is by a unit, that's the fullest case. So `rank` shows the budget and ranks by what's really billed, while `order` and `buy` compare budgets.
- Tied offers keep the order of their sheet, and `order` takes the first of them.
- A need has to name its unit, since `bare_unit` is only for pack codes. A need that's a range is covered to its high end.
- `order` buys each row of needs by itself, from a single offer, even if two rows name one ingredient. The total leaves out needs that were reported.
- `order` and `buy` report every offer that they can't read, including one with a bad `per`. `order` only measures and prices the offers of ingredients that are needed, and `buy` those of ingredients that are short.
- `buy` adds up an ingredient's needs. If its readable rows are all weights, all volumes or all counts, everything for it is measured in the first one's unit. Otherwise it's in the ingredient's `unit`, even if some rows then can't be converted and are reported. A converted need keeps its widest range, and takes no yield.
- Stock is a pack code for food as delivered, so it's checked, drained and trimmed like a case, and its rows add up. With no unit it's in the ingredient's `bare_unit`. An empty cell is none, and so is a plain zero with any known unit or with none. `0x5kg` and `0-2kg` are reported, and a row that's reported counts for nothing.
- A fraction in stock goes by the two counts' values, and isn't reduced: `01 / 02 x 25kg` is reported, and `2/4x25kg` is 200 kg. It's reported even if its ingredient isn't needed.
- Every row of stock is read, and has to name a listed ingredient even if it has none. It's only measured if the ingredient has a usable need.
- The shortfall is the needs' high end less the stock's low end. If two ways to cover it cost the same, one offer beats two, and then the way with more cases of the earliest offer on which they differ wins.
- If an ingredient is short and none of its offers can be used, each of its rows of needs is reported once, and it's in neither table.
- `buy` lists ingredients by their first usable row of needs. Its order's lines follow the sheet of offers, but a supplier's are gathered under the first that's bought, whose spelling the subtotal takes. Problems are listed for offers, then needs, then stock.
- Ingredients' names, suppliers' names and headings match in any case. An ingredient that's listed twice, an unknown column, a cell with no heading or a bad cell in the sheet of ingredients stops the command. The other sheets may have extra columns.
- A heading of nothing but spaces and unseen characters is blank, and any number of headings may be. If a heading is in quotes, its padding has to be inside them, or the sheet isn't CSV and is refused.
- A line break is a CR or an LF. A quote that's never closed gets the same message as a cell with a line break. A lone CR outside quotes stops the command too, as a wrong line ending.
- A number can't have a comma. An unquoted `1,250.00` that spills into a column with no heading is read as one cell, and so is refused. So is a pack, a need, an amount of stock or a price that ends in a digit, directly before such a cell that starts with one, unless it's a price that ends in a point and two digits. A number that spills into a named column can't be told from two cells.
- Amounts are printed to at most 3 places and unit prices to 4, rounded to the nearest. A small one gets more places, to keep three significant digits. Ranks and orders use the exact values.
