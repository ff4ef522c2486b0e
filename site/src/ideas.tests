test "each idea can be started as it is, face to face, with room for a detour" {
  for idea in ideas {
    expect idea.setup.rule is :face_to_face
    expect idea.setup.problem() is none and idea.setup.gap().spare() > 0
  }
}
