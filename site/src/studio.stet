// The design that's being worked on.
import ./design { Design }
import ./specimen { grow }

pub var design = Design()
pub live specimen = grow(@design)

pub fn adjust(change: fn(edit Design)) { change(edit @design) }
