test "each idea can be started as it is, with room for a detour" {
  for idea in ideas {
    expect idea.setup.problem() is none and idea.setup.gap().spare() > 0
  }
}
