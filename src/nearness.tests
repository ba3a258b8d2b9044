// Each side is one run of words, given by its start and its end.
fn are_near_runs(first: (Size, Size), second: (Size, Size), gap: u16) -> Bool {
  are_near(first, second, gap, starts: run => [run.0], ends: run => [run.1])
}

test are_near_runs {
  (0, 2), (2, 3), 0 => true
  (0, 2), (5, 6), 3 => true
  (0, 2), (5, 6), 2 => false
  (5, 6), (0, 2), 3 => true
  (0, 2), (1, 3), 9 => false
}
