# Notes

## Open questions
- **What is the house shorthand, exactly?** SPEC.md shows only `4/6x400g`. The spellings for ranges (`2x4.5-5.5kg`) and drained weights (`6x400g (dr 240g)`) were chosen here, so compare them with real price lists.
- **Does "ranks offers by usable quantity" mean by value or by size?** Buyers are comparing prices, so the default is the price of a usable unit. `--by quantity` puts the largest usable case first.
- **Can a slash be a fraction?** Here it always means nesting. A code that ends in 1/2, 1/3, 2/3, 1/4, 3/4 or 1/8 of a unit is refused, since reading half a gallon as two would leave the kitchen short.
- **Are gallons, quarts, pints and fluid ounces US or imperial?** They're US here.
- **Are variable-weight packs billed by the case or by weight?** Every price here is for one case.

## Rules that must always hold
1. Weight and volume are never compared unless I've supplied a density.
2. A variable-weight pack keeps its range. It never turns into an average.
3. My order covers my need even if every case comes in at the low end, and has no case more than that takes.
4. Every accepted code keeps exactly the same counts after the old formatter rewrites it.
5. An unclear unit is settled by the ingredient's details, or I'm told. It's never guessed.
6. A worse buy is never ranked above a better one, and no offer drops out without a word.
