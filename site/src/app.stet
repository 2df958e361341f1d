import icons { Icon }
import site
import widgets/shortcuts
import widgets/toasts
import widgets/tooltips
import ./address
import ./commands
import ./gestures
import ./headline
import ./state
import ./stories { Story }
import ./views/bill_chart { BillChart }
import ./views/comparison { Comparison }
import ./views/ledger { Ledger }
import ./views/paper_bill { PaperBill }
import ./views/prices { Prices }
import ./views/sketch { Sketch }
import ./views/small_print { SmallPrint }
import ./views/time_to_pay { TimeToPay }
import ./views/visits { Visits }

const config = site.Config { base: "./" }

view Page() {
  var listener = shortcuts.Listener()

  fn press(event: KeyEvent) {
    if @listener.press(event, commands.all_shortcuts) is some(command) { commands.run(command) }
  }

  <main on.keydown={press(event)} on.pointerdown={if event.touch { gestures.add_finger() }}>
    <header class="masthead">
      <h1>"The Catch-Up Bill"</h1>
      <p>
        "When nobody reads the meter, the supplier guesses. See how a few quiet months of guesses turn into one startling bill."
      </p>
      <Toolbar/>
    </header>
    <Stories/>
    <div class="desk">
      <div class="sheet timeline">
        <Headline/>
        <Sketch/>
        <Visits/>
        <Prices/>
        <TimeToPay/>
        <BillChart/>
      </div>
      <div
        class="post"
        class.has-limit={state.home.terms.months_back is not none}
        class.has-plan={state.home.terms.instalments > 1}
        class.has-standing-charge={state.home.prices.daily_rate > 0}
      >
        <PaperBill/>
      </div>
    </div>
    <Comparison/>
    <div class="desk">
      <Ledger/>
      <SmallPrint/>
    </div>
    <toasts.ToastList/>
    <tooltips.Tooltips/>
  </main>
}

view Toolbar() {
  <div class="toolbar">
    <button
      class="ghost icon"
      aria-label="Undo"
      data-tip="Undo"
      disabled={not state.can_undo}
      on.click={commands.run(:undo)}
    >
      <Icon name={icons.undo_2}/>
    </button>
    <button
      class="ghost icon"
      aria-label="Redo"
      data-tip="Redo"
      disabled={not state.can_redo}
      on.click={commands.run(:redo)}
    >
      <Icon name={icons.redo_2}/>
    </button>
    <button class="ghost" on.click={address.copy_link()}>
      <Icon name={icons.link}/>"Copy link"
    </button>
  </div>
}

view Stories() {
  <div class="stories" role="group" aria-label="Households to start from">
    for story in Story.all {
      <button
        class="small"
        aria-pressed={state.story == story}
        on.click={state.start_from(story.household())}
      >
        {story.title}
      </button>
    }
  </div>
  <p class="setting">{state.story?.setting else "This is a year of your own making."}</p>
}

view Headline() {
  live words = headline.of(state.home)

  <div id="headline" role="status">
    <p class="main">{@words.main}</p>
    <p class="muted">{@words.detail}</p>
  </div>
}
