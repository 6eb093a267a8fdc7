// The family tree, with a form for the person who's selected in it.
import icons { Icon }
import extra/tree_view
import extra/tree_view/movable
import extra/viewers/trees
import ../rules/family { Person }
import ../state/editing
import ../state/saved
import ../words/names
import ./fields { NameField }

pub view Relatives() {
  var chosen_id: Int? = none

  live people = saved.estate.family
  live selected = if @chosen_id is some(id) { family.find(@people, id) } else { none }
  live selected_id: Text? = @selected.map(person => "{person.id}")
  live outline = trees.from_items(@people.map(item_of))
  live tree = tree_view.tree(
    @outline,
    selected: @selected_id,
    selects_branches: true,
    on.select: @chosen_id = value.to_int(),
  )

  fn add_person(parent: Int?) {
    id = editing.unused_id()
    if not editing.change(:add_person(id, parent)) { return }
    @chosen_id = id
    fields.focus_name(id)
  }

  <div class="panel relatives" tabindex="-1">
    <div class="entry-list">
      if @people.is_empty() {
        <p class="muted">"There’s nobody in the family yet."</p>
      } else {
        <movable.Movable tree={@tree} label="Family" into_leaves on.move={move_person(value)}/>
      }
      <footer>
        <button class="ghost small" on.click={add_person(none)}>
          <Icon name={icons.plus}/>"Add to the first generation"
        </button>
      </footer>
    </div>
    if @selected is some(person) {
      <PersonForm key={person.id} person={person} on.add_child={add_person(person.id)}/>
    } else if not @people.is_empty() {
      <p class="person-form muted">
        "Select someone to rename them, say that they’ve died, or add their children."
      </p>
    }
  </div>
}

fn item_of(person: Person) -> trees.Item {
  trees.Item {
    id: "{person.id}",
    label: names.of_person(person),
    detail: if person.is_living { "" } else { "has died" },
    children: person.children.map(item_of),
    starts_open: true,
  }
}

fn move_person(move: movable.Move) {
  id = move.id.to_int() else panic("an item's id is a person's")
  editing.change(:move_person(id, move.parent?.to_int(), move.before?.to_int()))
}

view PersonForm(person: Person, on.add_child) {
  live name = names.of_person(person)
  live descendants = family.everyone(person.children).size
  live branch = if @descendants == 0 {
    @name
  } else {
    "{@name} and {@descendants.with_noun("descendant", "descendants")}"
  }

  <div class="person-form" role="group" aria-label="Selected person">
    <label>"Name" <NameField id={person.id} name={person.name} placeholder="Their name"/></label>
    <label>
      <input
        type="checkbox"
        checked={not person.is_living}
        on.change={editing.change(:set_living(person.id, not checked))}
      />
      "Has died"
    </label>
    <button on.click={on.add_child()}><Icon name={icons.plus}/>"Add a child of {@name}"</button>
    <button class="ghost" on.click={fields.remove(person.id, @branch)}>
      <Icon name={icons.trash_2}/>"Remove {@branch}"
    </button>
  </div>
}
