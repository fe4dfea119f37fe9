// The design that's being worked on.
import ./design { Design }
import ./figures/marks { Finish }
import ./specimen { grow }

pub var design = Design()
pub live specimen = grow(@design)
pub live finish: Finish = if hurry.running { :wash } else { :engraved }

// One of a quick run of changes, as a dial is dragged or a name is typed.
pub fn try_out(change: fn(edit Design)) {
  change(edit @design)
  hurry()
}

action hurry() {
  restart if running

  await sleep(300ms)
}

pub fn adjust(change: fn(edit Design)) { change(edit @design) }
