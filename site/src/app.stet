import widgets/dialog
import widgets/shortcuts { Command }
import widgets/tabs
import widgets/toasts
import widgets/tooltips
import ./picture/brush { CanvasLettering, Lettering }
import ./state/drag
import ./state/playback
import ./state/workshop
import ./views/about { Masthead }
import ./views/brief { Brief, ChallengeTabs, Verdict }
import ./views/controls { PlaybackControls }
import ./views/ledger { Ledger }
import ./views/food_report { FoodReport }
import ./views/gauge { Gauge }
import ./views/legend { Legend }
import ./views/map { WetlandMap }
import ./views/report { Report }
import ./views/timeline { Timeline }
import ./views/tools { Tools }

with Lettering = CanvasLettering {}

// No control or key removes all of the works unless the player has said yes.
claim before workshop.clear_all() { dialog.confirm returned true }

type Shortcut = undo | redo | cancel

const commands: List<Command<Shortcut>> = [
  Command { id: :undo, label: "Undo", keys: "mod+z" },
  Command { id: :redo, label: "Redo", keys: "mod+shift+z" },
  Command { id: :cancel, label: "Give up a drag", keys: "escape" },
]

var listener = shortcuts.Listener()

fn press_key(event: KeyEvent) {
  if not playback.is_building { return }
  shortcut = @listener.press(event, commands) else return
  match shortcut {
    :undo => workshop.undo()
    :redo => workshop.redo()
    :cancel => drag.cancel()
  }
}

view Page() {
  <div class="game dark" on.keydown={press_key(event)}>
    <Masthead/>
    <main>
      <ChallengeTabs/>
      <tabs.Panel id="challenges" class="board">
        <Stage/>
        <Sidebar/>
        <Timeline/>
        if playback.years_seen.size > 0 and playback.run is some(run) {
          <Report years={playback.years_seen}/>
          if playback.shows_meals { <FoodReport years={run.food[..playback.years_seen.size]}/> }
        }
      </tabs.Panel>
    </main>
    <dialog.ConfirmDialog/>
    <toasts.ToastList/>
    <tooltips.Tooltips/>
  </div>
}

view Stage() {
  <section class="stage" aria-label="The wetland">
    <WetlandMap/>
    <div class="map-bar">
      if playback.marks is some(marks) {
        <PlaybackControls/>
        <Legend marks={marks} ponds={playback.ponds}/>
      } else {
        <span class="muted">"See your plan in"</span>
        <Gauge/>
      }
    </div>
  </section>
}

view Sidebar() {
  <aside>
    <Brief/>
    if playback.run is some(run) {
      <Ledger run={run}/>
      if playback.has_seen_all { <Verdict run={run}/> }
      <button on.click={playback.stop()}>"Change the plan"</button>
    } else {
      <Tools/>
      <button class="primary" on.click={playback.start()}>"Let the years pass"</button>
    }
  </aside>
}
