import icons { Icon }
import widgets/shortcuts { Command }
import ./state/progress
import ./walk/walk { Walk }

type Shortcut = back | forward

const commands: List<Command<Shortcut>> = [
  Command { id: :back, label: "Back", keys: "left" },
  Command { id: :forward, label: "Next step", keys: "right" },
]

fn run(shortcut: Shortcut) {
  match shortcut {
    :back => progress.go_back()
    :forward => progress.go_forward()
  }
}

view Page() {
  var listener = shortcuts.Listener()

  <div class="page" on.keydown={if @listener.press(event, commands) is some(id) { run(id) }}>
    <header class="masthead">
      <span class="wordmark"><Icon name={icons.scale}/>"Dividing an Estate"</span>
    </header>
    <main><Walk/></main>
  </div>
}
