# Reviews

## 8 January 2027, at f70418c

One small bug, in Undo. No wrong sum was found.

### What was tried

All of it was on the released site, in Chromium.

- 1,200 drawn households, with every bill opened, against a separate model of the rules. They had empty and full months, rollovers, several gaps, prices of 1p and 99p, and limits, plans and standing charges together. The amounts to pay, what's still owed, the table and the comparison all matched, and each bill's lines and steps added up. One of each kind of sentence in the headline, the bill and the comparison's verdict was read.
- Odd text in the fields, and a stroke, a drag or a click before a field was entered. A stroke by touch, one that ends off the sketch, and Escape during a drag.
- Pasted and damaged links, Back and Forward, a reload just after many key presses, and long runs of Undo.
- Sorting the table, and a bill of over £10,000 at widths from 320 to 1,280 pixels.

### Bug: after 1,000 steps, Undo can't get back to the year that was loaded

- **Input.** In the first household, set December to 1,000 kWh and reload. February's bill is £473.52. Press "A winter away". Focus the price change, and hold Left to 1 July, Right to the year's end, Left to 1 July again, and Right to 1 December. That's 1,036 days, and took 38 seconds. Then undo until the button is disabled.
- **The right answer** is the loaded year, with February at £473.52. README.md says "Undo goes back as far as the year that the page was loaded with."
- **What it did.** Undo stopped after 1,000 steps, at "A winter away" with "30p from 26 October", and gave no warning. The loaded year was in neither the address nor the browser's Back list, so it was lost.

### For the owner to decide

Each of these is, or may be, deliberate. All but the last start from the first household.

1. **A nearly empty last year defeats the limit and the plan.** Set last September to January to 10 kWh each, the sketch's smallest step, with 1 month and 12 bills. February is given 2,353 kWh as its own use, though no month can use over 1,000. It asks for £707.45, and blames £684.30 on "Extra use" in a month whose use fell. With those months at 0, it asks for £219.60. README.md names the odd spread, but not that it takes the relief away. Should such a gap go by days too?
2. **The limit follows the supplier's guess, and not the real use.** Make this year the same as last, but for 1,000 kWh in September, and bill back at most 3 months. All the extra use is beyond the limit, and the bill says "you'll never pay the catch-up for September to October". But only £47.04 is written off, and February asks for £275.04, against £99.00 as sketched. The comparison does show both.
3. **The explanation can contradict the sketch.** Redraw January as 200 kWh, which is below its estimate of 370. February's bill says "January's estimate was too low", and "Less use" though use rose from 200 to 530. Its notes say "as corrected" and "allotted", but the headings read as facts.
4. **Ctrl+Z in a price field takes back only the text.** Enter 50 as the new price, and press Ctrl+Z. The field shows 30, while February stays at £530.94, until Enter or Tab makes it £355.14. The standing charge beside it undoes both at once. Should the prices?
5. **The headline's "largest catch-up" is by units, and not by money.** In "A price rise in the gap", bring back October's and December's visits. The headline is about October's bill of £114.40, with £23.76 of catch-up (108 kWh). December's is £416.40, with £40.00 (100 kWh). README.md doesn't say which is meant.

## 8 January 2027, second review, at 0bc8601

One bug, in how the charts look in high contrast. No wrong sum was found. The code hasn't changed since the review above, so its bug and its questions are still open.

### What was tried

All of it was on the released site, in Chromium. Touch and high contrast were emulated, and no screen reader was used.

- 1,000 drawn households, with every bill opened, for what's drawn and said. The bills' bars and the explanation's steps were all to scale. What the notes say was used, and that there was no plan or no change in the readings, matched the sketch and the table.
- The ticket's seven cases, and README.md's £741.18 and £810.24. All were right.
- Leaving the page and coming back, with and without the browser's page cache. Two tabs, serving from a subfolder, and links with a query or with text after them.
- The gap's slider with the date outside the gap, and Undo's keys on a slider, on a select, with Caps Lock and on a Russian keyboard.
- Scrolling by touch from both sliders, the sketch, the visits and the bills. Whether the sketch moves as the household changes, at 22 widths.
- Dark mode, high contrast, printing, larger text, the Tab order and the controls' names.

### Bug: in high contrast, the charts lose their bars and their figures can't be read

- **Input.** Open the first household with forced colours on, as a Windows contrast theme sets them. In Chromium's developer tools, that's Rendering, then "forced-colors: active". Light and dark both show it.
- **The right answer** is bars that can be seen and figures that can be read. Sketching is the page's first step, and people who use this mode rely on it to read.
- **What it did.** The sketch, the comparison and the explanation have no bars, and only the open bill has one in the bills' chart. The figures over the missing bars are blots, such as the sketch's 460 and 530, and the comparison's +154 and +159. The open bill's "£355" and "Feb" are white on cream, or black on dark grey. The price strip and most of the keys' colours are gone too. The bill's text and the table can still be read.

### For the owner to decide

Each of these is, or may be, deliberate. All start from the first household.

1. **Months that were empty last year double the later estimates.** Take someone who moved in last February: set last July to January to 0, and this February to June the same as last year's. Miss only March to May's visits. March is estimated at 580 kWh against last year's 290, and asks for £174.00, though every month that can be compared is unchanged. By May they've overpaid £219.00. Miss February's visit too, and all the estimates are right. It follows README.md's rule, but the spreading doesn't count an empty month as a season. Should the estimate?
2. **On a phone, a swipe to scroll redraws the year if it starts on the sketch.** At 390 by 800 pixels, the sketch is at the foot of the first screen, where a thumb starts. A swipe up from February scrolled nothing, set it to 1,000 kWh, and made its bill £484.56. A pinch to zoom draws too. Undo takes it back. README.md says that a touch that turns into a scroll changes nothing, but on the sketch no touch ever turns into one.
3. **A refused number doesn't say what's allowed.** Enter 53.35 as the standing charge, as a real bill might give it. The page says only "This isn't valid.", as it does for a price of 100 or a reading of 100000. The code has "Enter a whole number of pence, from 0 to 99.", which never appears. A test expects the shorter message.
4. **A printed page has no bars.** With background graphics off, which is the default, the charts print as figures over blank paper, and the meter readings are pale grey. The bill's lines and explanation print well.
5. **"The estimates needed no correction" is also said of wrong estimates that cancel out.** Make this year the same as last, but for 340 kWh in September and 220 in January. Both estimates are out by 150 kWh, on either side of the price rise, so February is £99.00 against £90.00 as sketched. The headline says to "Sketch more use in a month whose visit was missed", which the reader has just done. The comparison does show both amounts.
6. **Escape doesn't end a drag of the price change, as it does a stroke.** Drag it to 5 February and press Escape, and it goes back to 1 December. Move one pixel before letting go, and it's at 6 February.
