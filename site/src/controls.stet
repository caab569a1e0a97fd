// The fields and buttons that the editing screens share.
import browser
import icons { Icon }
import text_search
import widgets/combobox { MultiSelect, Option }
import ./clock { time_label }
import ./desk
import ./edits
import ./plan { Id, Minutes, Plan }

// A drag can move or remove the field that's being typed in. A mouse takes the focus from that
// field as it's pressed, and so enters its value first. For a finger, this has to. It draws
// nothing.
pub view FinishTypingBeforeDrag(is_pressed: Bool) {
  task finish_typing {
    run while is_pressed

    if document.active_element?.as<HTMLInputElement>() is some(field) { field.blur() }
  }
}

pub view NameField(id: Id, name: Str) {
  <input
    class="name-field"
    id="name-{id}"
    aria-label="Name of {name}"
    autocomplete="off"
    value={name}
    on.change={desk.change(it => edits.rename(edit it, id, value))}
  />
}

pub view RemoveButton(id: Id, name: Str) {
  <button
    class="ghost icon small"
    aria-label="Remove {name}"
    data-tip="Remove {name}"
    on.click={desk.change(it => edits.remove(edit it, id))}
  >
    <Icon name={icons.trash_2}/>
  </button>
}

// The thing that `add` makes gets the focus, ready to be named.
pub view AddButton(label: Str, add: fn(edit Plan) -> Id) {
  fn add_one() {
    var id = 0
    desk.change(it => id = add(edit it))
    Window.focus("name-{id}")
  }

  <button on.click={add_one()}><Icon name={icons.plus}/>{label}</button>
}

pub view MinutesField(minutes: Minutes, on.enter: Minutes, ...input) {
  <span class="minutes-field">
    <input inputmode="numeric" value={minutes} on.change={on.enter(value)} .../>
    "min"
  </span>
}

// A select's options: the quarter hours that are allowed, and the time that's chosen.
pub view TimeOptions(earliest: Int, latest: Int, chosen: Int?) {
  for choice in times_to_offer(earliest, latest, chosen) {
    <option value="{choice}">{time_label(choice)}</option>
  }
}

fn times_to_offer(earliest: Int, latest: Int, chosen: Int?) -> List<Int> {
  var times = List<Int>()
  for time in earliest..=latest {
    if time % 15 == 0 or time == chosen { times.push(time) }
  }

  times
}

// `without` is what it's called to be in no loop.
pub view LoopField(id: Id, name: Str, loop_id: Id?, without: Str) {
  <select
    aria-label="Loop of {name}"
    value={loop_id}
    on.change={desk.change(it => edits.assign_last(edit it, id, value))}
  >
    <option value="">{without}</option>
    for rota in desk.plan.loops { <option value="{rota.id}">{rota.name}</option> }
  </select>
}

pub view QualificationsField(id: Id, label: Str, chosen: [Text]) {
  var search = ""
  live offered = options_for(desk.plan, chosen, @search)

  <MultiSelect
    aria-label={label}
    placeholder="Add…"
    allows_custom={true}
    chosen={chosen.map(as_option)}
    options={@offered}
    on.search={@search = value}
    on.change={desk.change(
      it => edits.set_qualifications(edit it, id, value.map(option => option.value))
    )}
  />
}

// Enter takes the first option, so that's always just what was typed. Otherwise "First aid" could
// be entered as "Advanced first aid".
fn options_for(plan: Plan, chosen: [Text], typed: Str) -> List<Option> {
  known = edits.qualifications_in(plan)
  name = edits.spelled_as_in(known, typed)

  // The field hides an option that's chosen, which would put another first.
  if chosen.has(name) { return [] }
  first = if name.is_empty() { Option { value: "", label: "Add nothing" } } else { as_option(name) }
  [first] + known.filter(it => it != name and text_search.contains(it, name)).map(as_option)
}

fn as_option(name: Text) -> Option { Option { value: name, label: name } }
