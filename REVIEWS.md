# Reviews

## 8 January 2027, at f70418c

One small bug, in Undo. No wrong sum was found.

### What was tried

All of it was on the released site, in Chromium.

- 1,200 drawn households, with every bill opened, against a separate model of the rules. They had empty and full months, rollovers, several gaps, prices of 1p and 99p, and limits, plans and standing charges together. The amounts to pay, what's still owed, the table and the comparison all matched, and each bill's lines and steps added up. One of each kind of sentence in the headline, the bill and the comparison's verdict was read.
- Odd text in the fields, and a stroke, a drag or a click before a field was entered. A stroke by touch, one that ends off the sketch, and Escape during a drag.
- Pasted and damaged links, Back and Forward, a reload just after many key presses, and long runs of Undo.
- Sorting the table, and a bill of over £10,000 at widths from 320 to 1,280 pixels.

### Bug: after 1,000 steps, Undo can't get back to the year that was loaded

- **Input.** In the first household, set December to 1,000 kWh and reload. February's bill is £473.52. Press "A winter away". Focus the price change, and hold Left to 1 July, Right to the year's end, Left to 1 July again, and Right to 1 December. That's 1,036 days, and took 38 seconds. Then undo until the button is disabled.
- **The right answer** is the loaded year, with February at £473.52. README.md says "Undo goes back as far as the year that the page was loaded with."
- **What it did.** Undo stopped after 1,000 steps, at "A winter away" with "30p from 26 October", and gave no warning. The loaded year was in neither the address nor the browser's Back list, so it was lost.

### For the owner to decide

Each of these is, or may be, deliberate. All but the last start from the first household.

1. **A nearly empty last year defeats the limit and the plan.** Set last September to January to 10 kWh each, the sketch's smallest step, with 1 month and 12 bills. February is given 2,353 kWh as its own use, though no month can use over 1,000. It asks for £707.45, and blames £684.30 on "Extra use" in a month whose use fell. With those months at 0, it asks for £219.60. README.md names the odd spread, but not that it takes the relief away. Should such a gap go by days too?
2. **The limit follows the supplier's guess, and not the real use.** Make this year the same as last, but for 1,000 kWh in September, and bill back at most 3 months. All the extra use is beyond the limit, and the bill says "you'll never pay the catch-up for September to October". But only £47.04 is written off, and February asks for £275.04, against £99.00 as sketched. The comparison does show both.
3. **The explanation can contradict the sketch.** Redraw January as 200 kWh, which is below its estimate of 370. February's bill says "January's estimate was too low", and "Less use" though use rose from 200 to 530. Its notes say "as corrected" and "allotted", but the headings read as facts.
4. **Ctrl+Z in a price field takes back only the text.** Enter 50 as the new price, and press Ctrl+Z. The field shows 30, while February stays at £530.94, until Enter or Tab makes it £355.14. The standing charge beside it undoes both at once. Should the prices?
5. **The headline's "largest catch-up" is by units, and not by money.** In "A price rise in the gap", bring back October's and December's visits. The headline is about October's bill of £114.40, with £23.76 of catch-up (108 kWh). December's is £416.40, with £40.00 (100 kWh). README.md doesn't say which is meant.
