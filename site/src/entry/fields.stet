// The fields and buttons that the parts of the entry screen share.
import icons { Icon }
import widgets/toasts
import ../rules/entries { Entry }
import ../state/editing
import ../state/history
import ../state/saved
import ../state/typing
import ../words/amounts
import ../words/names

pub fn focus_name(id: Int) { Window.focus("name-{id}") }

pub view NameField(id: Int, name: Str, ...input) {
  <input
    id="name-{id}"
    autocomplete="off"
    maxlength="80"
    value={name}
    on.change={editing.change(:rename(id, value.trim()))}
    ...
  />
}

// `noun` is what the entry is, such as "asset".
pub view EntryRow(entry: Entry, noun: Str, placeholder: Str, is_owed: Bool = false) {
  live name = names.of_entry(entry)

  fn set_amount(typed: Str) {
    amount = amounts.read(typed, saved.estate.currency)
      else return typing.refuse(typed, @name, :not_an_amount)
    editing.change(:set_amount(entry.id, amount))
  }

  <div class="entry-row" class.owed={is_owed}>
    <NameField
      id={entry.id}
      name={entry.name}
      aria-label="Name of {noun}"
      placeholder={placeholder}
    />
    <span class="input">
      <span class="muted">{saved.estate.currency.symbol}</span>
      <input
        id="amount-{entry.id}"
        aria-label="Amount for {@name}"
        inputmode="decimal"
        autocomplete="off"
        placeholder="0.00"
        value={amounts.write(entry.amount)}
        on.change={set_amount(value)}
      />
    </span>
    if is_owed {
      <label class="tick">
        <input
          type="checkbox"
          aria-label="Already paid: {@name}"
          checked={entry.is_already_paid}
          on.change={editing.change(:set_already_paid(entry.id, checked))}
        />
        "Already paid"
      </label>
    }
    <RemoveButton id={entry.id} what={@name}/>
  </div>
}

pub view RemoveButton(id: Int, what: Str) {
  <button
    class="ghost icon"
    aria-label="Remove {what}"
    data-tip="Remove"
    on.click={remove(id, what)}
  >
    <Icon name={icons.trash_2}/>
  </button>
}

pub action remove(id: Int, what: Text) {
  overlap if running

  before = saved.newest().estate
  if not editing.change(:remove(id)) { return }
  after = saved.estate
  if not await toasts.show_with_button("Removed {what}.", "Put back") { return }
  if saved.newest().estate == after {
    history.replace(before)
  } else {
    toasts.show("The estate has changed since then, so use Undo to go back a change at a time.")
  }
}

// Adds to a class, or to the assets if `class` is none.
pub view AddEntryButton(class: Int?, children: view(), ...button) {
  fn add() {
    id = editing.unused_id()
    if editing.change(:add_entry(id, class)) { focus_name(id) }
  }

  <button class="ghost small" on.click={add()} ...><Icon name={icons.plus}/>children()</button>
}
