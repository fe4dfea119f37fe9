// The design and the sheet that are being worked on, and their history.
import router
import extra/undo { History }
import widgets/toasts
import ./design { Design, Dial }
import ./figures/layout
import ./figures/marks { Finish }
import ./forage
import ./link
import ./sheet { Sheet }
import ./specimen { grow }

// A control that makes a run of changes.
pub type Control = dial(Dial) | name

// All that Undo takes back and the address holds.
pub data Choices { design: Design, sheet: Sheet }

var choices = linked_choices()

// The choices as they were before the gesture that's under way, if there is one.
var settled = @choices
var history = History<Choices>.new()

// The controls that have moved in this gesture. Two hands can work more than one.
var in_use = Set<Control>()

pub live design = @choices.design
pub live sheet = @choices.sheet
pub live specimen = grow(@design)
pub live stated_scale = layout.stated_scale(@design, @sheet)
pub live finish: Finish = if hurry.running { :wash } else { :engraved }
pub live can_undo = @history.can_undo() or @choices != @settled
pub live can_redo = @history.can_redo() and @choices == @settled

// The address holds the whole plate, so it can be reloaded, bookmarked or sent to a friend.
fn linked_choices() -> Choices {
  Choices { design: linked_design() else Design(), sheet: linked_sheet() else Sheet {} }
}

fn linked_design() -> Design? {
  link.read(try router.query("plate"), router.query("name") else "")
}

fn linked_sheet() -> Sheet? { link.read_sheet(try router.query("sheet")) }

// Whatever she has changed is already in the address.
tested claim @choices == linked_choices()

task report_damaged_link {
  if router.query("plate") is not none and linked_design() is none {
    toasts.show("That link is damaged, so here is a mushroom to start from.", kind: :warning)
  } else if router.query("sheet") is not none and linked_sheet() is none {
    toasts.show("That link's sheet is damaged, so here is its mushroom on Classic.", kind: :warning)
  }
}

// The router keeps within a browser's limit on how often the address may change.
fn update_address() {
  (code, sheet_code) = (link.code(@design), link.sheet_code(@sheet))
  router.replace(match (@sheet != Sheet {}, not @design.name.is_empty()) {
    (false, false) => "?plate={code}"
    (false, true) => "?plate={code}&name={@design.name}"
    (true, false) => "?plate={code}&sheet={sheet_code}"
    (true, true) => "?plate={code}&sheet={sheet_code}&name={@design.name}"
  })
}

// One of a quick run of changes, as a dial is dragged or a name is typed. A control that joins in
// begins a new step, and any that then move together share it.
pub fn try_out(control: Control, change: fn(edit Design)) {
  if @choices == @settled { @in_use.clear() }
  if not @in_use.has(control) { settle() }
  @in_use.add(control)
  change(edit @choices.design)
  hurry()
  update_address()
}

// Keeps the picture to a quick wash until the changes pause.
pub action hurry() {
  restart if running

  await sleep(300ms)
}

// Ends a run of changes, which is then undone as one step.
pub fn settle() {
  if @choices != @settled { @history.record(@settled) }
  keep()
}

fn keep() {
  @settled = @choices
  update_address()
}

// A change that's a step by itself.
pub fn adjust(change: fn(edit Choices)) {
  settle()
  change(edit @choices)
  settle()
}

pub fn find_another() {
  found = forage.find(Random.below(1 << 30))
  adjust(it => it.design = found)
}

pub fn step_back() {
  settle()
  @history.undo(edit @choices)
  keep()
}

pub fn step_forward() {
  settle()
  @history.redo(edit @choices)
  keep()
}
