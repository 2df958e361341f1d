import ../estimates { max_scale, min_scale }

pub view SmallPrint() {
  <section class="sheet">
    <h2>"How this supplier works"</h2>
    <h3>"An estimate only looks back"</h3>
    <p>
      "It's the same month of last year, scaled by how this year's real readings have compared so far, "
      "within {min_scale}% to {max_scale}%. Redraw a later month, and no earlier bill moves."
    </p>
    <h3>"An empty month says nothing about the trend"</h3>
    <p>
      "The year so far is taken in stretches, each from one real reading to the next. "
      "If any month of a stretch used nothing last year, that whole stretch is left out of the scale, for both years. "
      "If no stretch is left, the scale is 100%."
    </p>
    <h3>"The meter has the last word"</h3>
    <p>
      "Between two real readings you're billed for exactly what the dials moved, even if they roll over. "
      "That's why “Unbilled so far” goes back to 0 at every reading."
    </p>
    <h3>"Late units keep their own month's price"</h3>
    <p>
      "The missed units are spread over the whole gap. The last month's share counts as its own use, "
      "and the rest is catch-up. If the price changes during a month, that month is divided by its days."
    </p>
    <h3>"An empty house still pays the standing charge"</h3>
    <p>
      "It's for being connected, so every bill has it for the days of its own month, at one rate all year, even if nothing was used. "
      "It's never estimated, corrected, written off or put off, and it makes a refund smaller."
    </p>
    <h3>"A limit writes off the oldest months"</h3>
    <p>
      "If it bills back at most 3 months, February may charge late for November to January only. "
      "The catch-up for earlier months is written off, though their units are still billed. No refund is cut."
    </p>
    <h3>"A plan gives time to pay"</h3>
    <p>
      "The rest of a catch-up is paid in equal instalments, one to a bill, starting at once and with no interest. "
      "Any that are due after June stay owed. Money that's given back first cancels later instalments, from the last."
    </p>
    <h3>"Your own bill will differ"</h3>
    <p>
      "There's no tax here, and real suppliers' terms vary, so ask yours how far back it bills and how long you have to pay. "
      "But the cure is the same: when a bill says “estimated”, send in a reading."
    </p>
  </section>
}
