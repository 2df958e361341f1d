# The Catch-Up Bill

A web page that shows how a few estimated electricity bills turn into one startling one. It has no server, and is written in Stet, whose pages are experimental and have been tried mostly in Chromium.

Start from one of five households, and then:

1. **Sketch** this year's use, or last year's, by dragging across the bars or with the arrow keys.
2. **Press a meter visit** to miss it. That month is then estimated from last year.
3. **Drag the price change** into the gap, and spread the missed units by days or by season.
4. **Open a bill** to see its readings, its lines, and why it differs from the one before.

Further down, the two ways of spreading are set beside what really happened. Changes to the household can be undone, and the address holds all of it, so a link shows someone else the same year.

    stet run --watch    # serves it, and needs Node 22.15 or later
    stet prove          # proves the claims
    stet test           # runs the tests, some of them in Chromium
    stet release        # writes the site to site/dist

## The rules that it keeps

These are proved for every household that the page can hold, provided that the calculation returns and doesn't panic.

- **Between any two real readings, the units billed equal the meter's difference exactly,** even when the dials roll over. They also equal the units that were really used (promises.stet).
- **Estimates never use readings from the future.** Whatever is read after a month, its bill stays the same (promises.stet).
- **Extra use, price change and catch-up add up to the change in the bill,** to the penny (explanation.stet).
- A month that ends before the price changes has only the old price, and one that starts after it has only the new (tariff.stet).

These are only tested.

- The size of an estimate, and which months the missed units go to.
- How a bill's change is divided among its three causes, beyond a few proved cases in which a cause is absent and gets nothing.
- That in money, each month is paid for once at its own prices, and that a bill's lines add up to its total.
- All that the page says and draws, and its gestures, undo and links.

## What the brief left open

- The year runs from July to June, so that the winter is in one piece. It opens with a real reading, and each visit is on a month's last day.
- A month uses up to 1,000 kWh and the meter has five dials, so it can't go all the way round unseen. Prices are whole pence, from 1 to 99. There's no standing charge or tax.
- An estimate is the same month of last year, scaled by how this year compared up to the last real reading. The scale stays within 50% to 200%, and the estimate within 1,000 kWh.
- The *missed units* are the meter's difference less the estimates for the whole gap, including the month that ends it. Only they are spread. The last month's share is its own use, and the rest is catch-up.
- *By season* follows the household's own last year, or the days if it used nothing in those months. No month gives back more than its estimate.
- A bill is compared with the one before, and July's with last June's. The explanation values the catch-up at the price that its gap began with, and counts the rest of its cost as price change.
- If the year ends on missed visits, nothing corrects them, and the page says how many units are waiting.

## The code

It's all in site/src. supplier.stet works out the bills from the readings alone, and is the place to start. state.stet and address.stet hold the page's state, and app.stet and views/ draw it. The other files have no vars or views.

The page uses Stet's look, icons, data table, undo, shortcuts, toasts and tooltips. It leaves out tabs, since its two switches change a setting and not a panel, and the range slider, which has two thumbs where a date needs one. Stet has no part for charts here, so they're plain HTML.
