# The Catch-Up Bill

When nobody reads an electricity meter, the supplier bills on estimates, and the next real reading can bring one startling bill. This web page shows a customer how that happens. You sketch a household's year of use, miss some meter visits and move a price change, and the page works out each month's bill and explains it.

The page has no server. It's written in Stet, whose pages are experimental and have been tried mostly in Chromium.

## Running it

You need Stet, and Node 22.15 or later. Run this in the project's folder, and then open http://127.0.0.1:8080.

    stet run --watch

1. The page opens on the first of six households, whose meter wasn't read from September to January. The headline says "February's bill is £355.14, 3.2 times January's." Of that, £204.54 is for earlier months.
2. Press **By days**. The units that the estimates missed are now spread evenly, so more of them come before December's price rise, and February's bill is £349.92.
3. Press **Time to pay**, which is the same household with a kinder supplier. February's bill is £188.24, since £54.00 is written off and £112.90 is put off to later bills.
4. Press **Undo** twice, and the bill is £355.14 again.

`stet prove` proves the claims, and `stet test --scripts` runs the tests, some of which need Chromium. `stet release` writes the site to site/dist.

## The words that it uses

- A *unit* is one kWh.
- A *stretch* is the months from one real reading to the next, and a *gap* is a stretch that has a missed visit in it.
- The bill that ends a gap corrects its estimates. Those corrections are its *catch-up*.
- A bill's *charges* are the cost of its units and of its *standing charge*, which is a rate for each day.
- A supplier may have a *limit* on how far back it bills, and a *plan* for paying a catch-up in instalments. A bill's *amount to pay* is what it asks for after those.
- An *empty month* is one that used nothing last year. A month of 1 kWh isn't empty.

## What's proved, and what's only tested

The three rules in SPEC.md are proved for every household that the page can hold.

1. **Between any two real readings, the units billed equal the meter's difference exactly,** even when the dials roll over. They also equal the units that were really used.
2. **Estimates never use readings from the future.** Whatever is used or read after a month, its bill and its amount to pay stay the same.
3. **The steps of every explanation add up to the change in the amount to pay,** to the penny.

The rules under [How the bills are worked out](#how-the-bills-are-worked-out) are proved too, apart from what's listed below. It's also proved that working out the bills, their explanations, the headline and the comparison always ends, and never panics.

These are only tested.

- Everything under [What the page shows](#what-the-page-shows) and [Using the page](#using-the-page), since the proofs stop at the values that the views are given. That includes whether a view asks for the right household, month and gap, and the sums that it does itself, such as "Unbilled so far".
- The calendar's month lengths, which the claims share with the code.
- That a plan has the number of bills that the reader chose.
- That redrawing a month of *last* year moves no earlier bill.

Touch and high contrast are tested in Chromium's emulation, and not on a phone or on Windows. Three things have only been checked by hand: that last year's line stays out of the sketch's figures, that a pinch zooms, and Undo from the browser's own menu. The views and the gestures aren't proved free of panics, so some of their indexes and sums are checked as the page runs.

## How the bills are worked out

The year runs from July to June, so that the winter is in one piece. It opens with a real reading, and each visit is on a month's last day. A month uses up to 1,000 kWh and the meter has five dials, so it can't go all the way round unseen.

### Prices and charges

- Prices are whole pence, from 1 to 99, and there's no tax.
- A month has the old price before the change and the new one after it. The month of the change is divided by its days, to the nearest unit.
- A bill's lines of units add up to the units billed, and its catch-up lines to its corrections. Its lines and its standing charge add up to its charges.

### Estimates

- A month whose visit is missed is billed for the same month of last year, times the *scale*, and for at most 1,000 kWh.
- The scale is this year's use as a percentage of last year's, over the stretches so far. It stays within 50% to 200%, and is 100% if there's nothing to compare.
- A household that repeats last year is billed each month for just the units that it used.

### Catching up

- A reading corrects just the months that were estimated since the one before. After that, each has been charged for once, at its own prices.
- The *missed units* are the meter's difference less the estimates for the whole gap, including the month that ends it. They're spread *by days*, or *by season*, which follows the household's own last year, to within a unit in each month. The last month's share is its own use, and the rest is catch-up.
- No month gives back more than its estimate. What it can't give is shared among the others in the same way.

### Empty months

- A stretch that has an empty month is left out of the scale, for both years. So whatever is used in an empty month, every estimate stays the same.
- A gap that has an empty month, counting the month that ends it, is spread by days. So its last bill has the same charges either way, though its instalment from an earlier gap can differ.

### The standing charge

- The rate is whole pence a day, from 0 to 99. It's the same all year, and was the same last year.
- Every bill, read or estimated, charges it for the days of its own month, so each of the 365 days is charged for once.
- It changes no units, estimates, catch-up, write-off or instalment. A bill's charges and amount to pay are what they'd be without it, plus its days at the rate, so it makes a refund smaller.

### The limit and the plan

- **Bill back at most** sets the limit for the whole year, to none or to 1 to 10 months. With 3, February may charge late for November to January only. The cost of the corrections for earlier months is *written off*, but never below zero or above the bill's catch-up. So a household never pays more of a catch-up than the corrections within its limit.
- **Pay a catch-up over** sets the plan for the whole year, to 1 to 12 bills. What's left of a catch-up, if above zero, is divided into equal instalments, with the odd pennies going one each to the earliest. The first is paid on that bill, and the rest are *put off*, one to each following bill, read or estimated. There's no interest, plans that overlap run side by side, and instalments due after June stay owed.
- No refund is cut. A catch-up that gives money back is first *set against* the instalments due on later bills, cancelling the latest first, and the rest comes off that bill.
- After every bill, the charges so far equal what's been asked for, plus what's written off, plus what's still owed. What's owed is never negative, and no bill pays money out and also leaves something owed.
- Neither setting changes any units, readings, estimates or charges. With no limit and 1 bill, each bill asks for just its charges.

### The explanation

Each bill is compared with the one before. July's is compared with last June's use at the old price, and its 30 days of standing charge. These are the steps.

1. On a bill that ends a gap, the previous month's *estimate was too low*, or too high. This is the cost of that month's corrected units less that of its estimate. It only corrects the comparison, so nothing is charged or given back twice.
2. *Extra use* is the change in the month's own units, at the previous month's prices. A bill that ends a gap takes the previous month as corrected. The step is above zero just when the month has more units.
3. *Price change* covers only the month's own units, and is zero unless the price changed.
4. *Catch-up* is this bill's catch-up lines, less the previous bill's. So it's zero unless one of the two ends a gap, and the next bill takes off just what this one added.
5. *Standing charge*, *Written off* and *Payment plan* are each this bill's lines of that kind, less the previous bill's.

### The comparison

A gap's last bill is worked out by days, by season and as sketched. Each row is the charges that it would give, less its own write-off, and before any plan, so the chosen way's row is the real bill before its plan. All three rows hold the same units, and have the same charges if the gap has one price. Even then, their write-offs can differ.

## What the page shows

- **The headline** is about the bill with the largest catch-up, which goes by units, whether charged or given back, and not by money. It gives the amount to pay and the whole catch-up. If wrong estimates brought no catch-up, it says which month's use the difference was put down to. If the year ends on missed visits, nothing corrects them, and it says how many units are waiting.
- **A bill** has its lines of units, and then *Standing charge*, *Written off*, *Put off to later bills*, *Instalment* and *Set against your plan*, each left out when zero. They add up to the amount to pay, and any of the last four brings a subtotal of the charges. While anything is owed, the bill says how much, and how many more bills have an instalment. An estimated bill says when a stretch is left out of its scale.
- **The explanation** leaves out the estimate's step when it's zero, and otherwise draws it in the colour of catch-up. It leaves out each of the last three steps when neither bill has such a line, but not when their lines are equal. Extra use is headed *Less use* below zero, *Same use* at zero on a bill that ends a gap, and *Estimated use* on any estimated bill. If the late units cost more or less than at the price that their gap began with, the note on Catch-up says how much.
- **The chart** draws amounts to pay, with an outline for charges that are higher. The standing charge is part of a month's own bar. Only instalments from earlier plans are drawn as instalments, so a plan's first is drawn as catch-up.
- **The table** gives amounts to pay, and accounts for the year's charges as asked for, written off and still owed. It says how much of them is standing charge, if any is.
- **The comparison** mentions a write-off or a plan in all three rows if it makes a difference to any. Its closing sentence says how much of the difference between the ways is the write-off.
- **In high contrast** (forced colours), the charts keep their own inks on the reader's background, and each bar and key has an outline. The explanation's bars take the colour of the text, and only the open bill has a frame.

## Using the page

- **The six households** are places to start from. None has a standing charge, and only "Time to pay" has a limit or a plan.
- **Sketching.** Drag across the bars, tap one or use the arrow keys, for this year or last. A mouse or a pen draws as soon as it's pressed, and Escape takes a stroke back.
- **Touch.** A finger draws nothing until it lifts or moves more than 8 pixels.
  - A tap sets that month.
  - A touch that sets off mostly sideways draws from where it landed, whichever way it turns afterwards, and is one step to undo. A second finger makes a pinch of it, and takes it back.
  - A touch that sets off mostly up or down scrolls the page, and a pinch zooms. Neither changes the year or leaves a step to undo.
  - If the browser takes a pen or a finger over to scroll or zoom, whatever it drew is taken back. That can happen in a finger's first 15 pixels or so.
- **Undo** covers every change to the household, and goes back as far as the year that the page was loaded with, however many changes were made.
- **Fields** refuse anything but a whole number in their range. Once a field's text has been entered, Ctrl+Z and Ctrl+Shift+Z undo and redo the year. If the text is unfinished or was refused, the first press of either only brings back the number that the bills use.
- **Links.** The address holds the whole household, so a link shows someone else the same year. A link that's pasted over a year can be undone. One that's damaged, or has a number out of range, changes nothing.
- **Old links must still open.** If a link is older than a setting, it opens with no limit, a plan of 1 bill or a standing charge of 0.

## Known limits

- If last year was nearly empty, most of a gap's units can be put in its last month, beyond the reach of the limit and the plan. In the first household, February's bill is £741.18 with last September to January at 0, but £810.24 with each at 1 kWh.
- The limit and the explanation's headings follow the supplier's spread, and not the sketch, as does each month's price. The dials say how much was used and not when, so a home whose use never changes can still be told of extra use, or of less.
- "The estimates needed no correction" is also said of wrong estimates that cancel out.
- A refused number says only "This isn't valid."
- A printed page has no bars unless background graphics are on.
- Escape doesn't end a drag of the price change.

## The code

It's all in site/src. supplier.stet works out the bills from the readings alone, and is the place to start. terms.stet and payments.stet turn their charges into amounts to pay. state.stet, address.stet, commands.stet and gestures.stet hold and change the page's state, and app.stet and views/ draw it.

promises.stet has the claims about a whole year, grouped by rule, and their longer proofs are in site/src/proofs. The other claims are beside their code. A page test can't read or force colours, so the scripts in test/ drive Chromium themselves.

The page uses Stet's look, icons, data table, undo, shortcuts, toasts and tooltips. It leaves out tabs, since its two switches change a setting and not a panel, and the range slider, which has two thumbs where a date needs one. The limit and the plan are the browser's own selects, since their few options need neither a menu's markup nor a combobox's typing. Stet has no part for charts here, so they're plain HTML.
