import widgets/shortcuts { Command }
import widgets/toasts
import widgets/tooltips
import ./state/cursor
import ./state/playback
import ./state/workshop
import ./views/controls { PlaybackControls }
import ./views/ledger { Ledger }
import ./views/gauge { Gauge }
import ./views/legend { Legend }
import ./views/map { WetlandMap }
import ./views/timeline { Timeline }
import ./views/tools { Tools }

type Shortcut = undo | redo | cancel

const commands: List<Command<Shortcut>> = [
  Command { id: :undo, label: "Undo", keys: "mod+z" },
  Command { id: :redo, label: "Redo", keys: "mod+shift+z" },
  Command { id: :cancel, label: "Give up a drag", keys: "escape" },
]

var listener = shortcuts.Listener()

fn press_key(event: KeyEvent) {
  if not playback.is_building { return }
  shortcut = @listener.press(event, commands) else return
  match shortcut {
    :undo => workshop.undo()
    :redo => workshop.redo()
    :cancel => cursor.cancel()
  }
}

view Page() {
  <div class="game dark" on.keydown={press_key(event)}>
    <header><h1>"Stone Channels for Eels"</h1></header>
    <main>
      <section class="stage" aria-label="The wetland">
        <WetlandMap/>
        <div class="map-bar">
          if playback.is_building { <Gauge/> } else { <PlaybackControls/> }
          if playback.pins is some(marks) { <Legend marks={marks}/> }
        </div>
        <Timeline/>
      </section>
      <aside>
        if playback.run is some(run) {
          <Ledger run={run}/>
          <button on.click={playback.stop()}>"Change the plan"</button>
        } else {
          <Tools/>
          <button class="primary" on.click={playback.start()}>"Let the years pass"</button>
        }
      </aside>
    </main>
    <toasts.ToastList/>
    <tooltips.Tooltips/>
  </div>
}
