// A field guide to every gait that the stair can produce.
import ./gait { Gait, Jump }

// In order of their average jump, which is roughly the order of the push that they need.
pub table Species | label: Str | jumps: List<Jump> {
  tiptoe          | "Tiptoe"   | [1]
  hiccup          | "Hiccup"   | [1, 1, 1, 1, 2]
  scurry          | "Scurry"   | [1, 1, 1, 2]
  trot            | "Trot"     | [1, 1, 2]
  jig             | "Jig"      | [1, 1, 2, 1, 2]
  skip            | "Skip"     | [1, 2]
  shuffle         | "Shuffle"  | [1, 2, 1, 2, 2]
  amble           | "Amble"    | [1, 2, 2]
  saunter         | "Saunter"  | [1, 2, 2, 2]
  ramble          | "Ramble"   | [1, 2, 2, 2, 2]
  walk            | "Walk"     | [2]
  strut           | "Strut"    | [2, 2, 2, 3]
  canter          | "Canter"   | [2, 2, 3]
  lilt            | "Lilt"     | [2, 3]
  tango           | "Tango"    | [2, 3, 3]
  stride          | "Stride"   | [3]
  gallop          | "Gallop"   | [3, 3, 4]
  lope            | "Lope"     | [3, 4]
  vault           | "Vault"    | [3, 4, 4]
  bound           | "Bound"    | [4]
  soar            | "Soar"     | [4, 5]
}

pub fn Species.gait(self) -> Gait { Gait(@jumps) }

// Stepping by the golden angle gives neighbors very different colors. style.css has the rest of the
// color.
pub fn Species.hue(self) -> Int { (Int(self) * 137 + 236) % 360 }

// Only for a gait that some throw has declared.
pub fn identify(gait: Gait) -> Species {
  Species.all.first_where(species => species.jumps == gait.jumps)
    else panic("the guide has every gait that a throw can declare")
}
