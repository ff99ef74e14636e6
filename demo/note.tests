test "the note starts from silence, and its loop joins up" {
  expect sample(0) == 0.0
  for i in 0..50 {
    expect sample(pluck_size + loop_size + i).is_near(sample(pluck_size + i), 1e-6)
  }
}
