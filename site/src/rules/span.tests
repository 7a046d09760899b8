expect runs([]).is_empty()
expect runs([false, false]).is_empty()

test "runs are found at both ends, even when they're one frame long" {
  found = runs([true, false, true, true, true, false, true])
  expect found.map(run => run.label()) == ["frame 0", "frames 2–4", "frame 6"]
}
