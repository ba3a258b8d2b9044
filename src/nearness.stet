// When the two sides of a NEAR are close enough, whether or not they're truncated.

// Where one side is among a field's words. It may be there many times, and an end is the position
// just after its last word.
pub data Places { starts: List<Size> = [], ends: List<Size> = [] }

// The sides may be in either order, but can't overlap.
pub fn are_near(first: Places, second: Places, gap: u16) -> Bool {
  is_followed(first, second, gap) or is_followed(second, first, gap)
}

fn is_followed(first: Places, second: Places, gap: u16) -> Bool {
  claim result == any end in first.ends {
    any start in second.starts { end <= start <= end + gap }
  }

  first.ends.any(end => second.starts.any(start => 0 <= start - end <= gap))
}
