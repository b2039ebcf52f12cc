# Notes

## Rules that must always hold
1. Weight and volume are never compared unless I've supplied a density.
2. A variable-weight pack keeps its range. It never turns into an average.
3. Every accepted code keeps exactly the same counts after the old formatter rewrites it.
4. What's unclear is settled by the ingredient's details, or I'm told. So a unit is never guessed, and nor is a yield that may be a fraction. A listed grade, or a listed fraction in my stock, is never counted as packs, and the period of `dr.` is never a decimal point.
5. No offer, no other row and no sheet that I name is passed over without my being told.
6. Names come out as I wrote them, whatever is in the next column.
7. Spaces of every kind, U+200B to U+200F, U+2060 and U+FEFF around a heading never change an answer.
8. A case that's within its label and the ingredient's details is never billed at more than the price that I'm shown, and that price is less than a cent above the most that I can be billed.
9. A worse buy is never ranked above a better one.
10. My order, together with any stock that `buy` takes off, covers every need that wasn't reported, even if everything comes in at its low end. No case could be taken off it.
11. With `buy`, no allowed way of covering a shortfall costs less. A way is allowed if it uses one offer, or two with at most 20 cases of one of them.
12. Every case that's bought appears once, under its own supplier, and the subtotals add up to the total.

## Other rules
**Codes**
- Capitals and spaces between a code's parts don't matter, nor do periods in a unit. `(dr .24kg)` is accepted, with its space.
- A grade is refused with no unit as well as in `ct`, whatever counts come before it and whatever drained weight comes after. It's nesting if its size is a range.
- Counts, amounts, prices and needs are above zero. An amount has at most 6 decimal places and a price 2. A number that doesn't fit is refused, never rounded.
- Pieces come whole: `2.5dz` is accepted, and `2.5ct` isn't. The yield reduces a count too.
- A drained weight needs its own unit of weight, and its `oz` is always a weight. Where it can be compared with the size, neither of its ends may be above the same end of the size.
- If a pack gives a count and a drained weight, the count is used when pieces are wanted.

**Sheets**
- Ingredients' names, suppliers' names and headings match in any case.
- An ingredient that's listed twice, an unknown column, a cell with no heading or a bad cell in the sheet of ingredients stops the command.
- Any number of headings may be blank. If a heading is in quotes, its padding has to be inside them, or the sheet is refused.
- A line break is a CR or an LF. A quote that's never closed gets the same message as a cell with a line break. A lone CR outside quotes stops the command too, as a wrong line ending.
- A number can't have a comma. A cell that ends in a digit is joined to a next cell that starts with one and has no heading, so an unquoted `1,250.00` is refused. A price that ends in a point and two digits isn't joined.
- `bare_unit` is only for pack codes, so a need or a `per` has to name its unit. `cs.`, `cases` and `/lb` can't be read as a `per`.
- A zero in stock may have any known unit, but `0x5kg` and `0-2kg` are reported. A fraction there goes by its counts' values, so `01 / 02 x 25kg` is reported too.

**Ranks and orders**
- A case's price has no upper limit when it's worked out from a `per`.
- Tied offers keep the order of their sheet, and `order` takes the first of them. If two ways cost the same in `buy`, one offer beats two, and then the way with more cases of the earliest offer on which they differ wins.
- Every row of offers and stock is read, and is reported if it can't be, even if its ingredient isn't needed. A row of stock has to name a listed ingredient even if it says that there's none.
- `order` only measures and prices the offers of ingredients that are needed, and `buy` those of ingredients that are short. Stock is only measured if its ingredient has a usable need.
- A row that's reported counts for nothing in a sum or a total. That includes a mixed need that can't be converted to its ingredient's `unit`.
- If an ingredient is short and none of its offers can be used, `buy` reports each of its rows of needs once, and it's in neither table.

**Output**
- `buy` lists ingredients by their first usable row of needs. Its order's lines follow the sheet of offers, but a supplier's are gathered under the first that's bought, whose spelling the subtotal takes.
- Problems are listed for offers, then needs, then stock.
- Amounts are printed to at most 3 places and unit prices to 4, rounded to the nearest. A small one gets more places, to keep three significant digits. Ranks and orders use the exact values.
