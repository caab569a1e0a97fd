// Saves the plan to a file, or puts another in its place.
import browser
import icons { Icon }
import json
import uploads
import widgets/dialog
import widgets/toasts
import ./desk
import ./plan { Plan }
import ./plan_file { read_plan }
import ./sample { blank_plan, sample_plan }
import ./shelf { shelf_size }

fn save_to_file() {
  Files.download(File([json.encode(desk.plan)], "{desk.plan.name}.json"))
}

pub view PlansDialog(on.close) {
  var problem = ""

  // The plan that's to be opened, while the person is asked about losing the one that's there.
  var waiting: Plan? = none

  fn take_up(next: Plan) {
    is_safe = shelf.set_aside(desk.plan) or next == desk.plan
    if is_safe { open(next) } else { @waiting = next }
  }

  // The store may have found room while the person was being asked.
  fn take_up_anyway(next: Plan) {
    _ = shelf.set_aside(desk.plan)
    open(next)
  }

  fn open(next: Plan) {
    desk.replace_plan(next)
    toasts.show("Opened {next.name}. Undo brings back the plan before it.")
    on.close()
  }

  action open_file(file: File) {
    queue if running

    text = await Files.read_text(file) else ""
    if read_plan(text) is some(opened) {
      take_up(opened)
    } else {
      @problem = "That file isn't a plan that this page can read, so nothing has changed."
    }
  }

  <dialog.Dialog aria-label="Plans" on.close={on.close()}>
    <h2>"Plans"</h2>
    <p>
      "Your plan is kept in this browser as you work. To keep several, or to hand one over, use a file."
    </p>
    <div class="choices">
      <button on.click={save_to_file()}>
        <Icon name={icons.download}/>"Save to a file"
      </button>
      <uploads.FileButton
        accept=".json,application/json"
        multiple={false}
        on.files={if value.first() is some(file) { open_file(file) }}
      >
        <Icon name={icons.folder_open}/>"Open a file"
      </uploads.FileButton>
      <button on.click={take_up(blank_plan())}>
        <Icon name={icons.file_plus}/>"Start an empty beach"
      </button>
      <button on.click={take_up(sample_plan())}>
        <Icon name={icons.umbrella}/>"Open the sample"
      </button>
    </div>
    if @problem != "" { <p class="alert danger" role="alert">{@problem}</p> }
    if not shelf.earlier_plans.is_empty() { <EarlierPlans on.pick={take_up(value)}/> }
    <footer><button on.click={on.close()}>"Close"</button></footer>
  </dialog.Dialog>
  if @waiting is some(next) {
    <LossWarning
      next_name={next.name}
      on.replace={take_up_anyway(next)}
      on.cancel={@waiting = none}
    />
  }
}

// Saving leaves the question open, since the page can't tell whether a download was kept.
view LossWarning(next_name: Str, on.replace, on.cancel) {
  <dialog.AlertDialog aria-labelledby="loss" aria-describedby="loss-reason" on.close={on.cancel()}>
    <h2 id="loss">"{desk.plan.name} can't be kept"</h2>
    <p id="loss-reason">
      "This browser's store is full or blocked, so this plan can't go under Earlier plans. If {next_name} replaces it, it's gone after a reload, unless you have it in a file."
    </p>
    <footer>
      <button autofocus on.click={on.cancel()}>"Cancel"</button>
      <button class="danger" on.click={on.replace()}>"Replace it anyway"</button>
      <button class="primary" on.click={save_to_file()}>"Save it to a file"</button>
    </footer>
  </dialog.AlertDialog>
}

view EarlierPlans(on.pick: Plan) {
  <h3>"Earlier plans"</h3>
  <p class="hint">
    "The last {shelf_size} that another plan replaced are kept here, latest first."
  </p>
  <ul class="earlier">
    for at, earlier in shelf.earlier_plans key at {
      <li>
        <button on.click={on.pick(earlier)}>"Bring back {earlier.name}"</button>
        <small class="hint">
          "{earlier.towers.size.with_noun("tower", "towers")}, {earlier.guards.size.with_noun("guard", "guards")}"
        </small>
      </li>
    }
  </ul>
}
