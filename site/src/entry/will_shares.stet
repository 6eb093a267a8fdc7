// The shares of the remainder, in the order that decides a tie for a leftover cent.
import icons { Icon }
import extra/sortable { Sortable }
import ../rules/family { Person }
import ../rules/will { WillShare }
import ../state/editing
import ../state/progress
import ../state/saved
import ../state/typed_takers
import ../state/typing
import ../words/names
import ../words/typed_parts
import ./fields { NameField, RemoveButton }

data Row { number: Int, share: WillShare, name: Text }

data Choice { key id: Int, label: Text }

pub view WillShares() {
  live stakes = progress.as_entered.apportioned.stakes
  live rows = List.filled_by(saved.estate.shares.size, i => Row {
    number: i + 1,
    share: saved.estate.shares[i],
    name: names.of_stake(@stakes[i]),
  })

  live choices = family.with_parents(saved.estate.family, none)
    .map(((person, parent)) => choice_of(person, parent))

  <div
    class="panel entry-list will-shares"
    role="group"
    aria-label="Shares of the remainder"
    tabindex="-1"
  >
    if @rows.is_empty() {
      <p class="muted">"With no shares, the family divides the whole remainder."</p>
    } else {
      <Sortable
        items={@rows}
        id={row => row.share.id}
        name={row => row.name}
        label="Order of the shares"
        by_handle_only
        on.move={editing.change(:move_share(value.id, value.before))}
      >
        view row(row) { <ShareRow row={row} choices={@choices}/> }
      </Sortable>
      <p class="rest">
        <b>{names.of_weight(will.weight_left(saved.estate.shares), @stakes)}</b>
        <span>"The rest, which goes to the family"</span>
      </p>
    }
    <footer>
      <button class="ghost small" on.click={add_share()}>
        <Icon name={icons.plus}/>"Add a share"
      </button>
    </footer>
  </div>
}

// Two people may have the same name.
fn choice_of(person: Person, parent: Person?) -> Choice {
  descent = if parent is some(known) { ", child of {names.of_person(known)}" } else { "" }
  death = if person.is_living { "" } else { " (has died)" }
  Choice { id: person.id, label: "{names.of_person(person)}{descent}{death}" }
}

fn add_share() {
  id = typed_takers.new_share_id()
  if editing.change(:add_share(id)) { Window.focus("part-{id}") }
}

view ShareRow(row: Row, choices: [Choice]) {
  live id = row.share.id
  live picked_id: Text = if row.share.taker is :picked(person) { "{person}" } else { "" }

  fn set_part(typed: Str) {
    part = typed_parts.read(typed, saved.estate.currency)
      else return typing.refuse(typed, row.name, :not_a_part)
    editing.apply(:set_part(@id, part)) catch flaw {
      typing.refuse(typed, row.name, :would_leave(flaw))
    }
  }

  fn set_taker(picked: Int?) {
    editing.change(:set_taker(@id, typed_takers.taker_for(@id, picked)))
  }

  <div class="share-row">
    <input
      id="part-{@id}"
      class="share-part"
      aria-label="Part of share {row.number}"
      autocomplete="off"
      placeholder="0%"
      value={typed_parts.write(row.share.part)}
      on.change={set_part(value)}
    />
    <select
      aria-label="Taker of share {row.number}"
      value={@picked_id}
      on.change={set_taker(value.to_int())}
    >
      <option value="">"Typed name"</option>
      for choice in choices { <option value="{choice.id}">{choice.label}</option> }
    </select>
    <div class="typed">
      if row.share.taker is :typed(typed) {
        <NameField
          id={@id}
          name={typed.name}
          aria-label="Name of taker {row.number}"
          placeholder="Who takes it"
        />
        <label>
          <input
            type="checkbox"
            aria-label="Taker {row.number} has died"
            checked={not typed.is_living}
            on.change={editing.change(:set_living(@id, not checked))}
          />
          "Has died"
        </label>
      }
    </div>
    <RemoveButton id={@id} what={row.name}/>
  </div>
}
