import icons { Icon }
import widgets/tooltips
import ./desk
import ./finding_list { FindingList }
import ./player { Player }
import ./scores { Scores }
import ./timeline { Timeline }
import ./totals { TotalsTable }
import ./trial_panel { TrialNotice, TrialPanel }

view Page() {
  <div class="app">
    <header class="top-bar">
      <Icon name={icons.life_buoy}/>
      <hgroup><h1>{desk.plan.name}</h1><p>"Lifeguard tower rotation"</p></hgroup>
    </header>
    <main>
      <TrialNotice/>
      <Scores/>
      <DayView/>
    </main>
    <tooltips.Tooltips/>
  </div>
}

view DayView() {
  <div class="day">
    <Player/>
    <aside><TrialPanel/><FindingList/></aside>
    <div class="day-details"><Timeline/><TotalsTable/></div>
  </div>
}
