// Invents a mushroom at random. Dials that are all set independently tend to give a shapeless one,
// so this starts from one of the builds that real mushrooms have.
import random
import ./design { Design, Dial, Pigment, Spores }

table Build | veil_chance: F64 {
  toadstool | 1.0
  parasol   | 0.7
  bonnet    | 0.2
  trumpet   | 0.0
  bun       | 0.4
}

// The settings that suit a build, for the dials where it matters.
table usual_range(build: Build, dial: Dial) -> (Int, Int)? {
  :bonnet             | :cap_width            => (50, 80)
  :bonnet             | :dome                 => (70, 100)
  :bonnet             | :stem_width           => (6, 8)
  :bonnet             | :stem_height          => (60, 110)
  :bonnet or :parasol | :crown                => (40, 100)
  :parasol            | :dome                 => (10, 35)
  :parasol            | :stem_width           => (8, 12)
  :trumpet            | :crown                => (-100, -60)
  :trumpet            | :waves or :gill_reach => (55, 100)
  :trumpet            | :foot                 => (-50, -10)
  :trumpet or :bun    | :stem_height          => (50, 75)
  :bun                | :stem_width           => (22, 30)
  _                   | :cap_width            => (90, 150)
  _                   | :dome                 => (30, 60)
  _                   | :crown                => (-15, 30)
  _                   | :stem_height          => (95, 150)
  _                   | :stem_width           => (13, 22)
  _                   | :foot                 => (0, 90)
  _                   | :gill_spacing         => (28, 65)
  _                   | :gill_reach           => (0, 30)
  _                   | _                     => none
}

pub fn find(seed: Int) -> Design {
  var dice = random.new(seed)
  build = Build.all[dice.below(Build.all.size)]
  var design = Design()
  for dial in Dial.all {
    (low, high) = usual_range(build, dial) else (dial.low, dial.high)
    design.turn(dial, low + dice.below(high - low + 1))
  }

  design.pigment = Pigment.all[dice.below(Pigment.all.size)]
  design.spores = Spores.all[dice.below(Spores.all.size)]
  design.has_veil = dice.chance(build.veil_chance)
  design.has_ring = dice.chance(build.veil_chance)
  design.number = 1 + dice.below(999)
  design
}
