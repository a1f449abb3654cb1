// The plan that the player is working on, and the strokes that change it.
import storage
import extra/undo { History }
import widgets/toasts
import ../rules/blueprint { Blueprint }
import ../rules/grid { Cell }
import ../rules/plan { Plan }
import ../rules/site { Change, Refusal }
import ../rules/wetland { Level }
import ./toolbox

// A click or a drag. It works on a draft, so that one that's interrupted leaves nothing behind.
data Stroke { change: Change, draft: Plan, cells: List<Cell> = [], refusal: Refusal? = none }

live saved = storage.slot("plan", Blueprint {}, on.outside_change: follow_other_tab())

pub var built: Plan = @saved.value.build()
var stroke: Stroke? = none
pub var history = History<Plan>.new()

pub live plan: Plan = @stroke?.draft else @built

// The water level that the map shows while the player builds.
pub var level = Level.low

pub fn preview(chosen: Level) { @level = chosen }

pub fn begin_stroke(cell: Cell) {
  catch_up()
  @stroke = Stroke { change: toolbox.change, draft: @built }
  extend_stroke(cell)
}

// A stroke changes each cell once, and sets only one basket or digs only one pond.
pub fn extend_stroke(cell: Cell) {
  if edit @stroke is some(stroke) {
    is_single = stroke.change is :set_basket(_) | :dig_pond
    if stroke.cells.has(cell) or (is_single and stroke.cells.size > 0) { return }
    stroke.cells.push(cell)
    stroke.draft.apply(cell, stroke.change) catch refusal {
      if stroke.refusal != :no_work_left { stroke.refusal = refusal }
    }
  }
}

pub fn finish_stroke() {
  finished = @stroke.take() else return

  // A drag from one river bank to another isn't scolded for touching the river.
  if finished.refusal is some(refusal) and (finished.draft == @built or refusal == :no_work_left) {
    toasts.show(refusal.reason)
  }

  adopt(finished.draft)
}

pub fn cancel_stroke() { @stroke = none }

pub fn clear_all() {
  catch_up()
  adopt(Plan())
}

fn adopt(next: Plan) {
  @history.change(edit @built, it => it = copy next)
  settle()
}

pub fn undo() {
  catch_up()
  @history.undo(edit @built)
  settle()
}

pub fn redo() {
  catch_up()
  @history.redo(edit @built)
  settle()
}

fn settle() {
  cancel_stroke()
  @saved.set(blueprint.draw_up(@built))
}

// A tab that was frozen hasn't heard what others saved meanwhile. So every change starts with this,
// or saving it would erase their work.
fn catch_up() { @saved.read_again() }

fn follow_other_tab() {
  cancel_stroke()
  @built = @saved.value.build()
  @history.clear()
}
