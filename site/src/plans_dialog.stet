// Saves the plan to a file, or puts another in its place.
import browser
import icons { Icon }
import json
import uploads
import widgets/dialog
import widgets/toasts
import ./desk
import ./plan { Plan }
import ./plan_file { read_plan }
import ./sample { blank_plan, sample_plan }
import ./shelf { shelf_size }

pub view PlansDialog(on.close) {
  var problem = ""

  fn take_up(next: Plan) {
    desk.replace_plan(next)
    toasts.show("Opened {next.name}. Undo brings back the plan before it.")
    on.close()
  }

  action open_file(file: File) {
    queue if running

    text = await Files.read_text(file) else ""
    if read_plan(text) is some(opened) {
      take_up(opened)
    } else {
      @problem = "That file isn't a plan that this page can read, so nothing has changed."
    }
  }

  <dialog.Dialog aria-label="Plans" on.close={on.close()}>
    <h2>"Plans"</h2>
    <p>
      "Your plan is kept in this browser as you work. To keep several, or to hand one over, use a file."
    </p>
    <div class="choices">
      <button on.click={Files.download(File([json.encode(desk.plan)], "{desk.plan.name}.json"))}>
        <Icon name={icons.download}/>"Save to a file"
      </button>
      <uploads.FileButton
        accept=".json,application/json"
        multiple={false}
        on.files={if value.first() is some(file) { open_file(file) }}
      >
        <Icon name={icons.folder_open}/>"Open a file"
      </uploads.FileButton>
      <button on.click={take_up(blank_plan())}>
        <Icon name={icons.file_plus}/>"Start an empty beach"
      </button>
      <button on.click={take_up(sample_plan())}>
        <Icon name={icons.umbrella}/>"Open the sample"
      </button>
    </div>
    if @problem != "" { <p class="alert danger" role="alert">{@problem}</p> }
    if not desk.earlier_plans.is_empty() { <EarlierPlans on.pick={take_up(value)}/> }
    <footer><button on.click={on.close()}>"Close"</button></footer>
  </dialog.Dialog>
}

view EarlierPlans(on.pick: Plan) {
  <h3>"Earlier plans"</h3>
  <p class="hint">
    "The last {shelf_size} that another plan replaced are kept here, latest first."
  </p>
  <ul class="earlier">
    for at, earlier in desk.earlier_plans key at {
      <li>
        <button on.click={on.pick(earlier)}>"Bring back {earlier.name}"</button>
        <small class="hint">
          "{earlier.towers.size.with_noun("tower", "towers")}, {earlier.guards.size.with_noun("guard", "guards")}"
        </small>
      </li>
    }
  </ul>
}
