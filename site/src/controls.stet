// The fields and buttons that the editing screens share.
import icons { Icon }
import ./desk
import ./edits
import ./plan { Id, Minutes, Plan }

pub view NameField(id: Id, name: Str) {
  <input
    class="name-field"
    id="name-{id}"
    aria-label="Name of {name}"
    autocomplete="off"
    value={name}
    on.change={desk.change(it => edits.rename(edit it, id, value))}
  />
}

pub view RemoveButton(id: Id, name: Str) {
  <button
    class="ghost icon small"
    aria-label="Remove {name}"
    data-tip="Remove {name}"
    on.click={desk.change(it => edits.remove(edit it, id))}
  >
    <Icon name={icons.trash_2}/>
  </button>
}

// The thing that `add` makes gets the focus, ready to be named.
pub view AddButton(label: Str, add: fn(edit Plan) -> Id) {
  fn add_one() {
    var id = 0
    desk.change(it => id = add(edit it))
    Window.focus("name-{id}")
  }

  <button on.click={add_one()}><Icon name={icons.plus}/>{label}</button>
}

pub view MinutesField(minutes: Minutes, on.enter: Minutes, ...input) {
  <span class="minutes-field">
    <input inputmode="numeric" value={minutes} on.change={on.enter(value)} .../>
    "min"
  </span>
}
