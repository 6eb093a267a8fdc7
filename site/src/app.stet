import icons { Icon }
import widgets/dialog
import widgets/shortcuts { Command }
import widgets/tabs
import widgets/toasts
import widgets/tooltips
import ./compare/compare { Compare }
import ./entry/entry { EntryScreen }
import ./state/history
import ./state/progress
import ./state/saved
import ./state/screens { Screen }
import ./statement/statement { Statement }
import ./statement/today { DeviceDate, Today }
import ./walk/walk { Walk }

with Today = DeviceDate {}

type Shortcut = back | forward | undo | redo

live commands: List<Command<Shortcut>> = match screens.current {
  :entry => [
    Command { id: :undo, label: "Undo", keys: "mod+z" },
    Command { id: :redo, label: "Redo", keys: "mod+shift+z" },
  ]
  :walk => [
    Command { id: :back, label: "Back", keys: "left" },
    Command { id: :forward, label: "Next step", keys: "right" },
  ]
  else => []
}

fn run(shortcut: Shortcut) {
  match shortcut {
    :back => progress.go_back()
    :forward => progress.go_forward()
    :undo => history.undo_change()
    :redo => history.redo_change()
  }
}

view Page() {
  var listener = shortcuts.Listener()

  <div class="page" on.keydown={if @listener.press(event, @commands) is some(id) { run(id) }}>
    <header id="top" class="masthead">
      <span class="wordmark"><Icon name={icons.scale}/>"Dividing an Estate"</span>
      // The arrow keys move among the tabs, so they mustn't step as well.
      <div
        class="screens"
        on.keydown={if event.key.starts_with("Arrow") { event.stop_propagation() }}
      >
        <tabs.Tabs
          id="screens"
          aria-label="Screens"
          items={Screen.all}
          selected={screens.current}
          on.select={screens.show(value)}
        >
          view label(screen) { {screen.label} }
        </tabs.Tabs>
      </div>
    </header>
    <main>
      if saved.is_unreadable {
        <p class="alert warning unreadable" role="alert">
          "The estate that was saved in this browser can’t be read, so the example is showing "
          "in its place."
        </p>
      }
      <tabs.Panel id="screens">
        match screens.current {
          :entry => <EntryScreen/>
          :walk => <Walk/>
          :compare => <Compare/>
          :statement => <Statement/>
        }
      </tabs.Panel>
    </main>
    <dialog.ConfirmDialog/>
    <toasts.ToastList/>
    <tooltips.Tooltips/>
  </div>
}
