// The screen on which the estate is entered.
import icons { Icon }
import uploads
import ../rules/estate { Currency }
import ../state/editing
import ../state/estate_files
import ../state/history
import ../state/progress
import ../state/saved
import ../state/screens
import ../state/typing
import ./assets { Assets }
import ./classes { Classes, PaymentOrder }
import ./relatives { Relatives }
import ./will_shares { WillShares }

pub view EntryScreen() {
  fn step_through() {
    progress.start_over()
    screens.show(:walk)
  }

  <div class="entry" on.input={typing.note_input()} on.change={typing.note_change()}>
    <Toolbar/>
    <Part
      title="Whose estate"
      hint={
        "What you enter is kept in this browser, and is sent nowhere. To share it with "
          + "another executor, save it to a file."
      }
    >
      <Particulars/>
      <FileButtons/>
    </Part>
    <Part
      title="Assets"
      hint={
        "List what the estate can pay out, at what you expect it to fetch. Enter the assets as "
          + "they stood before any payment, even one that you tick as already paid."
      }
    >
      <Assets/>
    </Part>
    <Part
      title="Debts and gifts"
      hint={
        "Put those that rank equally in one class, and tick any whose whole amount is already "
          + "paid. If a class can’t be paid in full, the unticked ones shrink by the same proportion."
      }
    >
      <Classes/>
    </Part>
    <Part
      title="Order of payment"
      hint={
        "Drag the classes into the order that you’ve been advised to use. No class gets "
          + "anything until those above it are paid in full."
      }
    >
      <PaymentOrder/>
    </Part>
    <Part
      title="Family"
      hint={
        "Begin with the children, or whoever you’ve been advised inherits first, and include "
          + "those who have died. Leftover cents go from the top down, so drag people into the "
          + "order that you want."
      }
    >
      <Relatives/>
    </Part>
    <Part
      title="Shares of the remainder"
      hint={
        "If the will gives parts of what’s left, such as 10% or 1/3, list them here. Type each "
          + "taker’s name, or pick them from the family. A tie for a leftover cent goes to "
          + "whichever is listed first."
      }
    >
      <WillShares/>
    </Part>
    <footer>
      <button class="primary" on.click={step_through()}>
        "Step through this estate"<Icon name={icons.arrow_right}/>
      </button>
    </footer>
  </div>
}

view Toolbar() {
  <header class="toolbar">
    <h1>"Enter the estate"</h1>
    <button class="ghost" aria-disabled={not history.can_undo} on.click={history.undo_change()}>
      <Icon name={icons.undo_2}/><span class="tool-name">"Undo"</span>
    </button>
    <button class="ghost" aria-disabled={not history.can_redo} on.click={history.redo_change()}>
      <Icon name={icons.redo_2}/><span class="tool-name">"Redo"</span>
    </button>
  </header>
}

view Part(title: Str, hint: Str, children: view()) {
  <section class="part">
    <hgroup><h2>{title}</h2><p>{hint}</p></hgroup>
    <div class="part-body">children()</div>
  </section>
}

view Particulars() {
  <div class="panel particulars">
    <label>
      "Name of the person who died"
      <input
        id="estate-name"
        autocomplete="off"
        maxlength="80"
        value={saved.estate.name}
        on.change={editing.change(:rename_estate(value.trim()))}
      />
    </label>
    <label>
      "Currency"
      <select value={saved.estate.currency} on.change={editing.change(:set_currency(value))}>
        for currency in Currency.all { <option value={currency.name}>{currency.label}</option> }
      </select>
    </label>
  </div>
}

view FileButtons() {
  <div class="row">
    <button on.click={estate_files.start_blank()}>
      <Icon name={icons.file_plus}/>"Start a blank estate"
    </button>
    <button on.click={estate_files.download()}>
      <Icon name={icons.download}/>"Save to a file"
    </button>
    <uploads.FileButton
      accept=".json,application/json"
      multiple={false}
      on.files={for file in value { estate_files.open(file) }}
    >
      <Icon name={icons.folder_open}/>"Open a file"
    </uploads.FileButton>
    <button class="ghost" aria-disabled={saved.is_example} on.click={estate_files.show_example()}>
      "Bring back the example"
    </button>
  </div>
}
