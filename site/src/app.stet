import widgets/shortcuts { Command }
import widgets/toasts
import widgets/tooltips
import ./state/cursor
import ./state/workshop
import ./views/gauge { Gauge }
import ./views/map { WetlandMap }
import ./views/tools { Tools }

type Shortcut = undo | redo | cancel

const commands: List<Command<Shortcut>> = [
  Command { id: :undo, label: "Undo", keys: "mod+z" },
  Command { id: :redo, label: "Redo", keys: "mod+shift+z" },
  Command { id: :cancel, label: "Give up a drag", keys: "escape" },
]

var listener = shortcuts.Listener()

fn press_key(event: KeyEvent) {
  shortcut = @listener.press(event, commands) else return
  match shortcut {
    :undo => workshop.undo()
    :redo => workshop.redo()
    :cancel => cursor.cancel()
  }
}

view Page() {
  <div class="game dark" on.keydown={press_key(event)}>
    <header><h1>"Stone Channels for Eels"</h1></header>
    <main>
      <section class="stage" aria-label="The wetland">
        <WetlandMap/>
        <Gauge/>
      </section>
      <aside><Tools/></aside>
    </main>
    <toasts.ToastList/>
    <tooltips.Tooltips/>
  </div>
}
