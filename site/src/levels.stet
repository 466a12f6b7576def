// The cafe's tables, each of which is a level.
import ./layouts { Layout }

pub type Guest = bun | beret | curls | cat

pub table Level   | title: Str          | guest: Guest {
  tap_water       | "Tap Water"         | :bun
  round_carafe    | "The Round Carafe"  | :curls
  on_the_rocks    | "On the Rocks"      | :beret
  grenadine       | "Neat Grenadine"    | :bun
  cats_chandelier | "The Cat's Crystal" | :cat
  soda            | "Soda"              | :curls
  glass_bridge    | "The Glass Bridge"  | :beret
  proposal        | "The Proposal"      | :bun
}

pub fn Level.number(self) -> Int { Int(self) + 1 }
pub fn Level.next(self) -> Level? { Level.all.get(Int(self) + 1) }

pub fn Level.layout(self) -> Layout {
  match self {
    :tap_water => layouts.tap_water()
    :round_carafe => layouts.round_carafe()
    :on_the_rocks => layouts.on_the_rocks()
    :grenadine => layouts.grenadine()
    :cats_chandelier => layouts.cats_chandelier()
    :soda => layouts.soda()
    :glass_bridge => layouts.glass_bridge()
    :proposal => layouts.proposal()
  }
}

pub table brief(level: Level) -> Str {
  :tap_water       => "You're a glint on the straw, and the goal is that eye. Light turns at every surface, so allow for the bend."
  :round_carafe    => "A ball of water is a lens. The nearer its edge you go in, the harder it turns you."
  :on_the_rocks    => "The menu blocks the way. Ice hardly bends light under water, but in the air it's another matter."
  :grenadine       => "Come at a surface too shallow and it's a mirror. Stay just steep enough, or steer your way out."
  :cats_chandelier => "The only way down to the cat is to go up first. This may be why cats stare at ceilings."
  :soda            => "A bubble is a lens turned inside out. It scatters light, so the smallest change of aim counts."
  :glass_bridge    => "Get in at the end, and the glass will carry you round the curve, as it does in an optical fiber."
  :proposal        => "Nothing here is slower than diamond, or bends you harder. There's more than one way to catch an eye."
}
