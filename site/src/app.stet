import ./headline
import ./state
import ./stories { Story }
import ./views/bill_chart { BillChart }

view Page() {
  <main>
    <header class="masthead">
      <h1>"The Catch-Up Bill"</h1>
      <p>
        "When nobody reads the meter, the supplier guesses. See how a few quiet months of guesses turn into one startling bill."
      </p>
    </header>
    <Stories/>
    <div class="desk">
      <div class="sheet timeline">
        <Headline/>
        <BillChart/>
      </div>
    </div>
  </main>
}

view Stories() {
  <div class="stories" role="group" aria-label="Households to start from">
    for story in Story.all {
      <button class="small" aria-pressed={state.story == story} on.click={state.start_from(story)}>
        {story.title}
      </button>
    }
  </div>
  <p class="setting">{state.story?.setting else "This is a year of your own making."}</p>
}

view Headline() {
  live words = headline.of(state.home)

  <div id="headline" role="status">
    <p class="main">{@words.main}</p>
    <p class="muted">{@words.detail}</p>
  </div>
}
