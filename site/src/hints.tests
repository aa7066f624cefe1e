import ./guide { Species }

test "every gait can be found where its hint says" {
  for species in Species.all {
    patch = best_patch(species.gait()) else panic("every gait has a hint")
    expect all_throws().any(throw => {
      throw.ball == patch.ball
        and patch.push <= throw.push < patch.push + 6
        and patch.lift <= throw.lift < patch.lift + 6
        and Trial(throw).gait() == species.gait()
    })
  }
}
