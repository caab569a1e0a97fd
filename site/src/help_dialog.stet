// How the page works a day out, and its keys.
import widgets/dialog
import widgets/shortcuts

pub type Shortcut = play | undo | redo | help

pub const commands: List<shortcuts.Command<Shortcut>> = [
  shortcuts.Command { id: :play, label: "Play or pause the day", keys: "p" },
  shortcuts.Command { id: :undo, label: "Undo", keys: "mod+z" },
  shortcuts.Command { id: :redo, label: "Redo", keys: "mod+shift+z" },
  shortcuts.Command { id: :help, label: "Show this help", keys: "?" },
]

pub view HelpDialog(on.close) {
  <dialog.Dialog aria-label="How it works" on.close={on.close()}>
    <h2 tabindex="-1" autofocus>"How it works"</h2>
    <div class="stack">
      <p>
        <b>"Reliefs ripple. "</b>
        "The longest-rested guard walks from the station to a loop's first tower. Only then does the guard there walk on to the next, and the last one walks back to rest."
      </p>
      <p>
        <b>"Delays come out of breaks. "</b>
        "The next relief is still due on the clock. If nobody is back by then, it goes a minute after they are."
      </p>
      <p>
        <b>"Only chairs count. "</b>
        "A guard who's walking or resting watches nothing. A rookie is alone unless an experienced guard is watching some of the same water."
      </p>
      <p>
        <b>"A comma separates qualifications. "</b>
        "Typing “CPR, level 2” enters two of them, “CPR” and “level 2”. Leave the comma out to keep it as one."
      </p>
      <p>
        <b>"Each guard has their own hours. "</b>
        "Those who start at opening open the towers, in order. The others come to the station at their start."
      </p>
      <p>
        <b>"Chairs are handed over. "</b>
        "A guard who ends before closing is due off from Handover minutes before their end, unless a chair in their loop is empty. The station doesn't send them out, and their chair calls for cover. Once relieved, they walk straight to the station."
      </p>
      <p>
        <b>"Most guards go home from the station. "</b>
        "They go at their end, or as soon after it as they get there. Nobody leaves a chair unrelieved to go home, and work past their end is reported as Held over."
      </p>
      <p>
        <b>"Some guards leave on time. "</b>
        "With “Leaves on time” ticked, a guard goes home at their end without reaching the station, even in the middle of a walk. If it led to a tower, that round of reliefs stops. One who's still in a chair is held over until they're relieved, and goes home from there. Until their end, the tick changes nothing."
      </p>
      <p>
        <b>"A pulled guard just goes. "</b>
        "If that empties a chair, the next relief sets off as soon as it can. The guard comes back to the station unless their hours are over, and their time away isn't part of their shift."
      </p>
    </div>
    <shortcuts.Sheet commands={commands}/>
    <footer><button on.click={on.close()}>"Close"</button></footer>
  </dialog.Dialog>
}
