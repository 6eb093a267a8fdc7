// The classes of debts and gifts, and the order that they're paid in.
import icons { Icon }
import extra/sortable { Sortable }
import ../rules/entries { Class, Entry, Kind }
import ../state/editing
import ../state/progress
import ../state/saved { money }
import ../state/typing
import ../parts/tone
import ../words/names
import ./fields { AddEntryButton, EntryRow, NameField, RemoveButton }

pub view Classes() {
  live classes = saved.estate.classes
  live lists = @classes.map(class => class.entries)
  live board = sortable.board(
    @lists,
    entry => entry.id,
    entry => names.of_entry(entry),
    on.move: move_entry(value),
  )

  // A finger's drag leaves the focus where it was, and a row that changes class is drawn anew.
  task finish_typing {
    run while @board.holding is not none

    typing.finish()
  }

  for index, class in @classes key class.id {
    name = names.of_class(class)
    noun = names.of_one(class.kind)
    <div
      class="panel entry-list class-card {tone.of_kind(class.kind)}"
      role="group"
      aria-label={name}
      tabindex="-1"
    >
      <ClassHeader class={class} rank={index + 1}/>
      <sortable.Column board={@board} index={index} label="Entries in {name}" by_handle_only>
        view row(entry) {
          <EntryRow
            entry={entry}
            noun={noun}
            placeholder={if class.kind == :gifts { "Who receives it" } else { "Who is owed" }}
            is_owed
          />
        }
      </sortable.Column>
      <footer>
        <AddEntryButton class={class.id} aria-label="Add a {noun} to {name}">
          "Add a {noun}"
        </AddEntryButton>
        <span class="subtotal">{money(entries.total(class.entries))}</span>
      </footer>
    </div>
  }
  <div class="row">
    for kind in Kind.all {
      <button on.click={add_class(kind)}>
        <Icon name={icons.plus}/>"Add a class of {kind.name}"
      </button>
    }
  </div>
}

fn add_class(kind: Kind) {
  id = editing.unused_id()
  if editing.change(:add_class(id, kind)) { fields.focus_name(id) }
}

fn move_entry(move: sortable.Move<Int>) {
  editing.change(:move_entry(move.id, saved.estate.classes[move.to.list].id, move.before))
}

view ClassHeader(class: Class, rank: Int) {
  live name = names.of_class(class)

  <header>
    <span class="rank">{rank}</span>
    <NameField
      id={class.id}
      name={class.name}
      class="class-name"
      aria-label="Name of class {rank}"
      placeholder="Name this class"
    />
    <select
      aria-label="Kind of {@name}"
      value={class.kind}
      on.change={editing.change(:set_kind(class.id, value))}
    >
      <option value="debts">"Debts"</option>
      <option value="gifts">"Gifts"</option>
    </select>
    <RemoveButton id={class.id} what="the class {@name}"/>
  </header>
}

pub view PaymentOrder() {
  live payouts = progress.as_entered.payouts
  live has_shares = progress.as_entered.has_shares()

  <div class="panel entry-list order">
    if @payouts.is_empty() {
      <p class="muted">
        if @has_shares {
          "With no classes, everything is in the remainder."
        } else {
          "With no classes, the family divides everything."
        }
      </p>
    }
    <Sortable
      items={@payouts}
      id={payout => payout.class.id}
      name={payout => names.of_class(payout.class)}
      label="Order of payment"
      on.move={editing.change(:move_class(value.id, value.before))}
    >
      view row(payout) {
        <span class="order-row {tone.of_kind(payout.class.kind)}">
          <span class="swatch"></span>
          <span class="order-name">{names.of_class(payout.class)}</span>
          if payout.shortfall() > 0 {
            <span class="danger">"{money(payout.paid())} of {money(payout.asked())}"</span>
          } else {
            <span>{money(payout.paid())}</span>
          }
        </span>
      }
    </Sortable>
    <p class="order-row last for-family">
      <span class="swatch"></span>
      <span class="order-name">
        if @has_shares { "The remainder, always last" } else { "The family, always last" }
      </span>
      <span>{money(progress.as_entered.remainder - progress.as_entered.unclaimed())}</span>
    </p>
  </div>
}
