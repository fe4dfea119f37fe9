// The design that's being worked on, and its history.
import router
import extra/undo { History }
import widgets/toasts
import ./design { Design, Dial }
import ./figures/marks { Finish }
import ./forage
import ./link
import ./specimen { grow }

// A control that makes a run of changes.
pub type Control = dial(Dial) | name

pub var design = linked_design() else Design()

// The design as it was before the gesture that's under way, if there is one.
var settled = @design
var history = History<Design>.new()

// The controls that have moved in this gesture. Two hands can work more than one.
var in_use = Set<Control>()

pub live specimen = grow(@design)
pub live finish: Finish = if hurry.running { :wash } else { :engraved }
pub live can_undo = @history.can_undo() or @design != @settled
pub live can_redo = @history.can_redo() and @design == @settled

// The address holds the whole design, so it can be reloaded, bookmarked or sent to a friend.
fn linked_design() -> Design? {
  link.read(try router.query("plate"), router.query("name") else "")
}

// Whatever she has changed is already in the address.
tested claim @design == (linked_design() else Design())

task report_damaged_link {
  if router.query("plate") is not none and linked_design() is none {
    toasts.show("That link is damaged, so here is a mushroom to start from.", kind: :warning)
  }
}

// The router keeps within a browser's limit on how often the address may change.
fn update_address() {
  code = link.code(@design)
  router.replace(
    if @design.name.is_empty() { "?plate={code}" } else { "?plate={code}&name={@design.name}" }
  )
}

// One of a quick run of changes, as a dial is dragged or a name is typed. A control that joins in
// begins a new step, and any that then move together share it.
pub fn try_out(control: Control, change: fn(edit Design)) {
  if @design == @settled { @in_use.clear() }
  if not @in_use.has(control) { settle() }
  @in_use.add(control)
  change(edit @design)
  hurry()
  update_address()
}

// Keeps the picture to a quick wash until the changes pause.
pub action hurry() {
  restart if running

  await sleep(300ms)
}

// Ends a run of changes, which is then undone as one step.
pub fn settle() {
  if @design != @settled { @history.record(@settled) }
  keep()
}

fn keep() {
  @settled = @design
  update_address()
}

// A change that's a step by itself.
pub fn adjust(change: fn(edit Design)) {
  settle()
  change(edit @design)
  settle()
}

pub fn find_another() {
  found = forage.find(Random.below(1 << 30))
  adjust(it => it = found)
}

pub fn step_back() {
  settle()
  @history.undo(edit @design)
  keep()
}

pub fn step_forward() {
  settle()
  @history.redo(edit @design)
  keep()
}
