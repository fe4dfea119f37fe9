// The design that's being worked on, and its history.
import extra/undo { History }
import ./design { Design }
import ./figures/marks { Finish }
import ./forage
import ./specimen { grow }

pub var design = Design()

// The design as it was before the gesture that's under way, if there is one.
var settled = @design
var history = History<Design>.new()

pub live specimen = grow(@design)
pub live finish: Finish = if hurry.running { :wash } else { :engraved }
pub live can_undo = @history.can_undo() or @design != @settled
pub live can_redo = @history.can_redo() and @design == @settled

// One of a quick run of changes, as a dial is dragged or a name is typed.
pub fn try_out(change: fn(edit Design)) {
  change(edit @design)
  hurry()
}

action hurry() {
  restart if running

  await sleep(300ms)
}

// Ends a run of changes, which is then undone as one step.
pub fn settle() {
  if @design != @settled { @history.record(@settled) }
  @settled = @design
}

// A change that's a step by itself.
pub fn adjust(change: fn(edit Design)) {
  settle()
  change(edit @design)
  settle()
}

pub fn find_another() {
  found = forage.find(Random.below(1 << 30))
  adjust(it => it = found)
}

pub fn step_back() {
  settle()
  @history.undo(edit @design)
  @settled = @design
}

pub fn step_forward() {
  settle()
  @history.redo(edit @design)
  @settled = @design
}
