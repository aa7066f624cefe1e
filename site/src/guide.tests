import ./throws { all_throws }
import ./trials { Trial }

test "the guide lists exactly the gaits that can be found" {
  found = Set.of(all_throws().filter_map(throw => Trial(throw).gait()))
  expect found.size == 21 and Species.all.size == 21
  for gait in found { expect identify(gait).gait() == gait }
}

test "the guide goes from the smallest average jump to the largest" {
  averages = Species.all.map(it => F64(it.jumps.sum(jump => Int(jump))) / F64(it.jumps.size))
  for i in 1..averages.size { expect averages[i - 1] < averages[i] }
}

test "no gait has a medium jump" {
  expect not Species.all.any(species => species.gait().rhythm().contains("medium"))
}
