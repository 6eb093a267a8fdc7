// Replacing the whole estate, and saving it to a file that the other executors can open.
import browser
import widgets/dialog
import widgets/toasts
import ../rules/descent { Method }
import ../rules/estate { Estate }
import ../rules/estate_file
import ../rules/example
import ../words/names
import ./history
import ./progress
import ./saved
import ./screens

// The largest estate that's allowed takes a fraction of this.
const most_file_bytes = 1_000_000

pub fn download() {
  text = estate_file.write(saved.estate, saved.method)
  Files.download(File([text], "{names.of_estate(saved.estate)}.json"))
}

pub action open(file: File) {
  queue if running

  text = if Files.size(file) <= most_file_bytes { await Files.read_text(file) } else { none }
  (opened, method) = estate_file.read(text else "") else {
    toasts.show(
      "That file isn’t an estate that this page can read, so nothing has changed.",
      kind: :error,
    )
    return
  }

  if await replace_with(opened, method_of_file: method) {
    toasts.show("Opened {Files.name(file)}.", kind: :success)
  }
}

pub action start_blank() {
  skip if running

  if not await replace_with(example.blank) { return }
  screens.show(:entry)
  Window.focus("estate-name")
}

pub action show_example() {
  skip if running

  _ = await replace_with(example.example)
}

// Asks first if there's work to lose, since Undo doesn't outlast a reload.
fn replace_with(next: Estate, method_of_file: Method? = none) -> Bool {
  current = saved.newest().estate
  if current != next and current != example.example and current != example.blank {
    is_sure = await dialog.confirm(
      "Replace what you’ve entered?",
      detail: "This browser keeps one estate at a time. To keep this one too, save it to a file "
        + "first.",
      accept: "Replace it",
      is_destructive: true,
    )
    if not is_sure { return false }
  }

  match method_of_file {
    some(method) => history.replace_from_file(next, method)
    none => history.replace(next)
  }

  progress.start_over()
  true
}
