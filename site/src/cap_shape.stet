// The kinds of cap, and the settings that give them. The readings beside the dials, the Latin name
// and the description all take them from here.
import ./design { Design }
import ./figures/section

pub table Dome | word: Str = name {
  flat
  domed
  bell         | "bell-shaped"
}

pub type Crown = funneled | dished | rounded | peaked
pub type Edge = even | wavy | frilled

const domed_from = 20
const bell_from = 75

pub fn dome_at(setting: Int) -> Dome {
  if setting >= bell_from { :bell } else if setting >= domed_from { :domed } else { :flat }
}

pub table crown_at(setting: Int) -> Crown {
  -100..=-60 => :funneled
  -59..=-20  => :dished
  -19..=29   => :rounded
  _          => :peaked
}

pub table edge_at(setting: Int) -> Edge {
  0..=24  => :even
  25..=69 => :wavy
  _       => :frilled
}

// The cap's word in the description. A sunken crown lowers the dome before it makes a hollow, so
// then the cut section decides.
pub fn described(design: Design) -> Text {
  crown = crown_at(design.get(:crown))
  if crown is :rounded | :peaked { return dome_at(design.get(:dome)).word }

  profile = section.profile(design)
  if crown == :funneled and profile.hollow >= 1.0 / 20.0 { return Crown.funneled.name }
  if profile.hollow >= 1.0 / 100.0 { return Crown.dished.name }
  dome_as_high_as(profile.height).word
}

fn dome_as_high_as(height: F64) -> Dome {
  if height >= bell_height { :bell } else if height >= domed_height { :domed } else { :flat }
}

const domed_height = plain_height(domed_from)
const bell_height = plain_height(bell_from)

// How high the section of a cap with Crown at 0 is, for its width. No other dial changes that.
fn plain_height(dome: Int) -> F64 {
  var plain = Design()
  plain.turn(:dome, dome)
  plain.turn(:crown, 0)
  section.profile(plain).height
}
