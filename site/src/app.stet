import icons { Icon }
import widgets/shortcuts
import widgets/tabs
import widgets/toasts
import widgets/tooltips
import ./beach_editor { BeachEditor }
import ./card_sheet { CardSheet }
import ./desk
import ./finding_list { FindingList }
import ./guards_editor { GuardsEditor }
import ./help_dialog { HelpDialog, Shortcut, commands }
import ./loops_editor { LoopsEditor }
import ./plans_dialog { PlansDialog }
import ./playback
import ./player { Player }
import ./scores { Scores }
import ./timeline { Timeline }
import ./totals { TotalsTable }
import ./trial_panel { TrialNotice, TrialPanel }

table Screen | label: Str {
  day        | "The day"
  loops      | "Loops"
  guards     | "Guards"
  beach      | "Beach"
  cards      | "Cards"
}

var screen = Screen.day
var shows_help = false

fn obey(shortcut: Shortcut) {
  match shortcut {
    :play => {
      @screen = :day
      playback.play_or_pause()
    }
    :undo => desk.step_back()
    :redo => desk.step_forward()
    :help => @shows_help = true
  }
}

action print_cards() {
  skip if running

  @screen = :cards
  await next_draw()
  Window.print()
}

view Page() {
  var listener = shortcuts.Listener()

  <div
    class="app"
    class.shows-cards={@screen == :cards}
    on.keydown={if @listener.press(event, commands) is some(shortcut) { obey(shortcut) }}
  >
    <TopBar/>
    <main>
      if desk.is_unreadable {
        <p class="alert warning screen-only">
          "The plan that was saved here can't be read, so this is the sample."
        </p>
      }
      <Scores/>
      <div class="tab-row">
        <tabs.Tabs
          id="screens"
          aria-label="Screens"
          items={Screen.all}
          selected={@screen}
          on.select={@screen = value}
        >
          view label(item) { "{item.label}" }
        </tabs.Tabs>
        <TrialNotice/>
      </div>
      <tabs.Panel id="screens">
        match @screen {
          :day => <DayView/>
          :loops => <LoopsEditor/>
          :guards => <GuardsEditor/>
          :beach => <BeachEditor/>
          :cards => <CardSheet/>
        }
      </tabs.Panel>
    </main>
    if @shows_help { <HelpDialog on.close={@shows_help = false}/> }
    <toasts.ToastList/>
    <tooltips.Tooltips/>
  </div>
}

view TopBar() {
  var shows_plans = false

  <header class="top-bar">
    <Icon name={icons.life_buoy}/>
    <hgroup><h1>{desk.plan.name}</h1><p>"Lifeguard tower rotation"</p></hgroup>
    <div class="tools">
      <button
        class="ghost icon"
        aria-label="Undo"
        data-tip="Undo"
        disabled={not desk.history.can_undo()}
        on.click={desk.step_back()}
      >
        <Icon name={icons.undo_2}/>
      </button>
      <button
        class="ghost icon"
        aria-label="Redo"
        data-tip="Redo"
        disabled={not desk.history.can_redo()}
        on.click={desk.step_forward()}
      >
        <Icon name={icons.redo_2}/>
      </button>
      <button
        class="ghost icon"
        aria-label="How it works"
        data-tip="How it works"
        on.click={@shows_help = true}
      >
        <Icon name={icons.circle_question_mark}/>
      </button>
      <button class="ghost" on.click={@shows_plans = true}>
        <Icon name={icons.folder}/>"Plans"
      </button>
      <button class="primary" on.click={print_cards()}>
        <Icon name={icons.printer}/>"Print cards"
      </button>
    </div>
  </header>
  if @shows_plans { <PlansDialog on.close={@shows_plans = false}/> }
}

view DayView() {
  <div class="day">
    <Player/>
    <aside><TrialPanel/><FindingList/></aside>
    <Timeline/>
    <TotalsTable/>
  </div>
}
