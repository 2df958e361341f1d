# The Catch-Up Bill

A web page that shows how a few estimated electricity bills turn into one startling one. It has no server, and is written in Stet, whose pages are experimental and have been tried mostly in Chromium.

Start from one of six households, and then:

1. **Sketch** this year's use, or last year's, by dragging across the bars, by tapping one or with the arrow keys.
2. **Press a meter visit** to miss it. That month is then estimated from last year.
3. **Drag the price change** into the gap, and spread the missed units by days or by season. Beside the prices, set a standing charge.
4. **Limit a catch-up,** and give time to pay it.
5. **Open a bill** to see its readings, its lines, and why it differs from the one before.

Further down, the two ways of spreading are set beside what really happened. Changes to the household can be undone, and the address holds all of it, so a link shows someone else the same year.

    stet run --watch       # serves it, and needs Node 22.15 or later
    stet prove             # proves the claims
    stet test              # runs the tests, some of them in Chromium
    stet test --scripts    # also reads the charts in high contrast
    stet release           # writes the site to site/dist

## The rules that it keeps

These are proved for every household that the page can hold. The claims are in promises.stet, unless another file is named.

A *gap* is a run of estimated months, with the month whose real reading ends it. That month's bill corrects the estimates, which is its *catch-up*. A bill's *charges* are for its units and its standing charge, and its *amount to pay* is what it asks for after any write-off or payment plan.

The dials don't say when in a gap the units were used. So each month's price, the limit and "extra use" all go by the units that the supplier gives that month, which may be far from what it really used.

- **Between any two real readings, the units billed equal the meter's difference exactly,** even when the dials roll over. They also equal the units that were really used.
  - A reading corrects just the months that were estimated since the one before. After that, each has been charged for once, at its own prices.
  - A month has the old price before the change and the new one after it. The month of the change is divided by its days, to the nearest unit (tariff.stet).
  - The units that the estimates missed are shared by days or by last year's use, to within a unit in each month. If the estimates were too high, each month gives back its share, or its whole estimate if that's less.
  - If any month of a gap used nothing last year, the bill that ends it has the same charges by season as by days. Its amount to pay can still differ, if it has an instalment from an earlier gap.
  - A bill's lines of units add up to the units billed. Their cost and the standing charge add up to its charges. Its catch-up lines add up to its corrections (unit_lines.stet).
- **Estimates never use readings from the future.** Whatever is used or read after a month, its bill and its amount to pay stay the same.
  - A month whose visit is missed is charged for last year's same month, scaled as described below, and for its standing charge (with estimates.stet).
  - The scale is that of the real use in the stretches that had no empty month last year. Until a reading covers an empty month, that's all of them.
  - Whatever is used in a month that was empty last year, every estimate stays the same.
  - A household that repeats last year is billed each month for just the units that it used.
- **After every bill, the charges so far equal what's been asked for, plus what's written off, plus what's still owed,** to the penny.
  - What's still owed is never negative, and no bill pays money out and also leaves something owed.
  - No refund is cut: all that a catch-up gives back comes off that bill or off what's still owed.
  - A household never pays more of a catch-up than the corrections for the months within its limit.
  - The write-off, the instalments and their cancelling each have the amount that's described below (terms.stet and payments.stet). That a plan has the number of bills that the reader chose is only tested.
- **Neither the limit nor the plan changes any units, readings, estimates or charges.** With no limit and 1 bill, each bill asks for just its charges.
- **Each of the year's 365 days has one standing charge,** whichever visits are missed. Every bill has its own month's days.
- **The standing charge changes no units, estimates, catch-up, write-off or instalment.** Each bill's charges and amount to pay are what they'd be at 0, plus its days at the rate. At 0, a bill's charges are just its lines of units.
- **The steps of every explanation add up to the change in the amount to pay,** to the penny (explanation.stet).
  - Each has the amount that's described below, and July is compared with last June's use at the old price, and its 30 days of standing charge (explanation.stet).
  - The price is only blamed if it changed. Catch-up is only blamed if this bill or the one before ends a gap, and a wrong estimate only if this bill does.
- **A bill's catch-up is the same amount in its lines and in its Catch-up step,** and the next bill's explanation takes off just that amount. That the headline gives it too is only tested.
- **The step for extra use is above zero just when the month has more units than the one before.** A bill that ends a gap uses the earlier month's corrected units. The step's heading is only tested.
- **In the comparison of days with season, the chosen way shows the real bill, before any payment plan** (with placements.stet).
  - The other way shows the charges that it would give, less its own write-off. The sketch's row does the same for the real use, with the same limit and standing charge.
  - All three rows hold the same units, and have the same charges if the gap has one price.
- **The calculations always end, and never panic.** That covers the bills, their lines, their amounts to pay, their explanation, the headline, the gaps and each gap's comparison.

The proofs stop at the values that the views are given. These are only tested.

- The calendar's month lengths, which the claims share with the code.
- That the views ask for the right household, month and gap.
- All that the page says and draws. That includes how amounts are written, which bill the headline picks, and the sums that a view does itself, such as "Unbilled so far" and the year's totals.
- Which lines and steps are left out, how many more bills have an instalment, and the comparison's notes and closing sentence.
- That redrawing a month of *last* year moves no earlier bill.
- That at a standing charge of 0, the page's figures are those from before it had one.
- That an estimated bill says when a stretch is left out of its scale.
- Gestures, undo and links. Touch and high contrast are tested in Chromium's emulation, and not on a phone or on Windows.

Three things have only been checked by hand: the paper that keeps last year's line out of the sketch's figures, that a pinch zooms, and Undo from the browser's own menu.

These are checked as the page runs.

- A number from a link or a field is refused if it's out of range.
- The views and the sketch's strokes aren't proved free of panics, so some of their indexes and sums keep a guard.

## What the brief left open

- The year runs from July to June, so that the winter is in one piece. It opens with a real reading, and each visit is on a month's last day.
- A month uses up to 1,000 kWh and the meter has five dials, so it can't go all the way round unseen. Prices are whole pence, from 1 to 99. There's no tax.
- An estimate is the same month of last year, scaled by how this year compared up to the last real reading. The scale stays within 50% to 200%, and the estimate within 1,000 kWh.
  - The year so far is taken in *stretches*, each from one real reading to the next. If any month of a stretch used nothing last year, that whole stretch is left out of the scale, for both years, and the estimated bill says so. A month of 1 kWh still counts.
  - If no stretch is left, the scale is 100%.
- The *missed units* are the meter's difference less the estimates for the whole gap, including the month that ends it. Only they are spread. The last month's share is its own use, and the rest is catch-up.
- *By season* follows the household's own last year. If any month of a gap used nothing then, counting the month that ends it, the whole gap goes by days. A month of 1 kWh still counts as a season, so a home that was very nearly empty can have almost all its missed units put in one month. In the first household, February's bill is £741.18 with last September to January at 0, but £810.24 with each at 1 kWh.
- No month gives back more than its estimate. What it can't give is shared among the others, by days or by season as before.
- A bill is compared with the one before, and July's with last June's, in these steps.
  - On a bill that ends a gap, the first says that the previous month's *estimate was too low*, or too high. It's that month's corrected units less its estimate, each at that month's prices, and is left out if it's zero. It belongs to the catch-up cause, but only corrects the comparison, so nothing is charged or given back twice.
  - *Extra use*, or *Less use*, is the change in the month's own units, at the previous month's prices. A bill that ends a gap is compared with the previous month as corrected, and says *Same use* if they're equal. On an estimated bill the step is headed *Estimated use*, whichever way it goes.
  - *Price change* covers only the month's own units.
  - *Catch-up* is this bill's catch-up lines, less the previous bill's. If the late units cost more or less than at the price that their gap began with, its note says how much of the amount that is.
- Corrected units are still the supplier's guess, since the dials say how much was used and not when. So a home whose use never changes can still be told of extra use, or of less.
- The headline is about the bill with the largest catch-up, which goes by units, whether charged or given back, and not by money. If wrong estimates brought no catch-up, it says which month's use the difference was put down to.
- Undo goes back as far as the year that the page was loaded with, however many changes were made. A link that's pasted over a year can be undone, and a damaged one changes nothing. Nor does a touch that turns into a scroll.
- In every field, once its text has been entered, Ctrl+Z and Ctrl+Shift+Z undo and redo the year. If the text is unfinished or was refused, the first press of either only brings back the number that the bills use.
- If the year ends on missed visits, nothing corrects them, and the page says how many units are waiting.
- In high contrast (forced colours), the charts keep their own inks on the reader's background, and each bar and key has an outline. The explanation's bars take the colour of the text, and only the open bill has a frame.

## Touching the sketch

A mouse draws as soon as it's pressed. A finger draws nothing until it has shown what it's for, by lifting or by moving more than 8 pixels.

- A touch that sets off mostly up or down scrolls the page, and a pinch zooms. Neither changes the year or leaves a step to undo.
- A tap sets that month.
- A touch that sets off mostly sideways draws from where it landed, whichever way it turns afterwards, and is one step to undo. A second finger makes a pinch of it, and takes it back.
- A pen draws at once, as a mouse does. If the browser takes a pen or a finger over to scroll or zoom, whatever it drew is taken back. That can happen in a finger's first 15 pixels or so, while the browser makes up its own mind.

## The limit and the plan

Two settings hold for the whole year. Links hold both, and both can be undone. An old link has no limit and 1 bill.

- **Bill back at most** is no limit, or 1 to 10 months. With 3, February may charge late for November to January only. The cost of the corrections for earlier months is written off, but never below zero or above the bill's catch-up, so no refund is cut. The units are still billed.
- **Pay a catch-up over** is 1 to 12 bills. What's left of a catch-up, if above zero, is divided into equal instalments, with the odd pennies going one each to the earliest. The first is paid on that bill, and the rest are put off, one to each following bill, read or estimated. There's no interest, plans that overlap run side by side, and instalments due after June stay owed.
- A catch-up that gives money back is first set against the instalments due on later bills, cancelling the latest first. Only the rest is given back.
- A bill's lines of units and its standing charge add up to its *charges*. Under them come *Written off*, *Put off to later bills*, *Instalment* and *Set against your plan*, each left out when zero, and all the lines add up to the *amount to pay*. If it has any of the four, the bill also prints its charges as a subtotal. While anything is still owed, the bill says how much, and how many more bills have an instalment.
- The explanation goes from the previous amount to pay to this one. *Written off* and *Payment plan*, which is the other three lines, follow the steps above. Each is this bill's lines less the previous bill's, and is left out when neither has such a line.
- The headline, the chart and the table give amounts to pay. The headline still gives the whole catch-up, and the table accounts for the year's charges as asked for, written off and still owed.
- The chart's instalments are those from earlier plans, as on the bill, so a plan's first is drawn as catch-up. An outline shows the charges where they're higher than the amount to pay.
- Each row of the comparison is what that way would charge, less its own write-off, and before any plan. So with a limit, the ways can differ even at one price, and the closing sentence says how much of that is the write-off. If a write-off or a plan makes a difference to any row, all three mention it.

## The standing charge

**Standing charge** is a field beside the two prices, in whole pence a day from 0 to 99. Anything else is refused, as a bad price is. Links hold it, and it can be undone. An old link and the six households have 0.

- The rate is the same all year, and was the same last year. The price change doesn't touch it.
- Every bill, read or estimated, charges it for the days of its own month, on a line after the lines of units. The line is left out at 0.
- It's part of the bill's charges and of its amount to pay, so it makes a refund smaller. It's never estimated, corrected, written off or put off.
- The headline's amount to pay, the chart, the table and all three rows of the comparison include it. The chart draws it as part of the month's own bar. Above 0, the sentence over the table says how much of the year's charges it is.
- Months differ in length, so the explanation needs a step for it, or its steps wouldn't add up. *Standing charge* follows *Catch-up*, and is this bill's line less the previous bill's. Last June's had 30 days. The step is left out at 0, but stays, at £0.00, between two months of one length.

## Known limits

- If last year was nearly empty, most of a gap's units can be put in its last month. They then count as that month's own use, which the limit and the plan don't reach.
- The limit and the explanation's headings follow the supplier's spread, and not the sketch.
- "The estimates needed no correction" is also said of wrong estimates that cancel out.
- A refused number says only "This isn't valid."
- A printed page has no bars unless background graphics are on.
- Escape doesn't end a drag of the price change.

## The code

It's all in site/src. supplier.stet works out the bills from the readings alone, and is the place to start. terms.stet and payments.stet turn their charges into amounts to pay. state.stet and address.stet hold the page's state, and app.stet and views/ draw it. The other files have no vars or views, and the longer proofs are in site/src/proofs. A page test can't force colours, so the script in test/ drives Chromium itself.

The page uses Stet's look, icons, data table, undo, shortcuts, toasts and tooltips. It leaves out tabs, since its two switches change a setting and not a panel, and the range slider, which has two thumbs where a date needs one. The limit and the plan are the browser's own selects, since their few options need neither a menu's markup nor a combobox's typing. Stet has no part for charts here, so they're plain HTML.
