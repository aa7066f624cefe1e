import ./guide { Species }

test "every gait can be found where its hint says" {
  for species in Species.all {
    patch = best_patch(species.gait()) else panic("every gait has a hint")
    expect all_throws().any(throw => {
      throw.ball == patch.ball
        and patch.push <= throw.push < patch.push + 6
        and patch.lift <= throw.lift < patch.lift + 6
        and Trial(throw).gait() == species.gait()
    })
  }
}

test "no square of any map has more throws for a gait than its hint does" {
  settled = all_throws().filter_map(throw => Trial(throw).gait().map(gait => (throw, gait)))
  for species in Species.all {
    var counts = Map<(Ball, Int, Int), Int>()
    for (throw, gait) in settled {
      square = (throw.ball, (throw.push - 1) / 6 * 6 + 1, (throw.lift - 1) / 6 * 6 + 1)
      if gait == species.gait() { counts.get_or_insert(square, 0) += 1 }
    }

    patch = best_patch(species.gait()) else panic("every gait has a hint")
    expect counts.get((patch.ball, patch.push, patch.lift)) == counts.values().max()
  }
}
