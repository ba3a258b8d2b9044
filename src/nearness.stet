// When the two sides of a NEAR are close enough, whether or not they're truncated.

// The sides may be in either order, but can't overlap. `starts` and `ends` say where a side is
// among a field's words, and an end is the position just after its last word.
pub inline fn are_near<Side>(
  first: Side,
  second: Side,
  gap: u16,
  starts: fn(Side) -> List<Size>,
  ends: fn(Side) -> List<Size>,
) -> Bool {
  is_followed(first, second, gap, starts, ends) or is_followed(second, first, gap, starts, ends)
}

inline fn is_followed<Side>(
  first: Side,
  second: Side,
  gap: u16,
  starts: fn(Side) -> List<Size>,
  ends: fn(Side) -> List<Size>,
) -> Bool {
  later_starts = starts(second)
  not later_starts.is_empty()
    and ends(first).any(end => later_starts.any(later => 0 <= later - end <= gap))
}
