// What a term matches if it has a truncated word. `Pattern` says why it has a shape of its own.
import ./nearness { are_near }
import ./query { Words }
import ./stars { all_fit, fit_start }
import ./words { Key }

// All that one of the term's texts stands for: its own readings, and the forms of the names that
// they lead to. A stem may lead to thousands of those, so they're sorted, and aren't tried one by
// one.
pub data Choices { readings: List<Words>, forms: List<Key> = [] } where forms.is_sorted()

pub type Truncated = heading(Choices) | phrase(Choices) | near(Choices, Choices, gap: u16)

pub inline fn Truncated.map(self, change: fn(Choices) -> Choices) -> Truncated {
  match self {
    :heading(choices) => :heading(change(choices))
    :phrase(choices) => :phrase(change(choices))
    :near(first, second, gap) => :near(change(first), change(second), gap)
  }
}

pub fn Truncated.is_in(self, words: [Text]) -> Bool {
  claim result == @occurs(words)

  match self {
    :heading(choices) => choices.readings.any(reading => fits_heading(reading, words))
      or choices.form_sizes(words).has(words.size)
    :phrase(choices) => any start in 0..words.size { not choices.sizes(words, start).is_empty() }
    :near(first, second, gap) => are_near(
      first,
      second,
      gap,
      starts: side => side.starts(words),
      ends: side => side.ends(words),
    )
  }
}

// Further words may follow a last one that's truncated.
pub fn fits_heading(reading: Words, words: [Text]) -> Bool {
  claim result == is_heading_of(reading, words)

  fit_start(reading, words)
    and (words.size == reading.size or reading[reading.size - 1].ends_with("*"))
}

fn Choices.starts(self, words: [Text]) -> List<Size> {
  claim every start: Size { result.has(start) == @occur_at(words, start) }

  var starts = List<Size>()
  for start in 0..words.size {
    invariant every each: Size {
      starts.has(each) == (each < start and @occur_at(words, each))
    }

    if not @sizes(words, start).is_empty() { starts.push(start) }
  }

  starts
}

fn Choices.ends(self, words: [Text]) -> List<Size> {
  claim @have_ends(words, words.size, result)

  var ends = List<Size>()
  for start in 0..words.size {
    // The ends so far are those of the choices that start earlier.
    invariant @have_ends(words, start, ends)

    sizes = @sizes(words, start)
    spec earlier = ends
    for at, size in sizes {
      invariant ends == earlier + sizes[..at].map(each => start + each)

      ends.push(start + size)
    }
  }

  ends
}

// Returns the number of words in each choice that's at this position.
fn Choices.sizes(self, words: [Text], start: Size) -> List<Size> {
  require start < words.size
  claim every size: Size { result.has(size) == @has_at(words, start, size) }

  var sizes = @form_sizes(words[start..])
  for reading in @readings {
    if fit_start(reading, words[start..]) { sizes.push(reading.size) }
  }

  sizes
}

// Returns the number of words in each form that these words begin with.
fn Choices.form_sizes(self, words: [Text]) -> List<Size> {
  claim every size: Size {
    result.has(size) == (size <= words.size and @has_form(words[..size]))
  }

  var sizes = List<Size>(), key = ""
  if @forms.is_empty() { return sizes }
  for at, word in words {
    invariant key == words[..at].join(" ")
    invariant every size: Size { sizes.has(size) == (size <= at and @has_form(words[..size])) }

    if at > 0 { key.add(" ") }
    key.add(word)
    prove every size in at + 1..words.size + 1 { words[..size].join(" ").starts_with(key) }

    prove every form in @forms {
      if form.starts_with(key) { key <= form }
    }

    // If any form begins with the key, the first that isn't before it does.
    next = @forms.get(@forms.partition_point(form => form < key)) else break

    if not next.starts_with(key) { break }
    if next == key { sizes.push(at + 1) }
  }

  sizes
}

// ## What the claims mean by a match

pub spec fn Truncated.occurs(self, words: [Text]) -> Bool {
  match self {
    :heading(choices) => choices.has_form(words)
      or any reading in choices.readings { is_heading_of(reading, words) }
    :phrase(choices) => any start in 0..words.size { choices.occur_at(words, start) }
    :near(a, b, gap) => occurs_before(a, b, gap, words) or occurs_before(b, a, gap, words)
  }
}

pub spec fn is_heading_of(reading: Words, words: [[u8]]) -> Bool {
  reading.size <= words.size
    and all_fit(reading, words[..reading.size])
    and (words.size == reading.size or reading[reading.size - 1].ends_with("*"))
}

spec fn occurs_before(first: Choices, second: Choices, gap: Int, words: [Text]) -> Bool {
  any start: Size {
    any size: Size {
      first.has_at(words, start, size) and any later: Size {
        second.occur_at(words, later) and 0 <= later - (start + size) <= gap
      }
    }
  }
}

pub spec fn Choices.occur_at(self, words: [Text], start: Int) -> Bool {
  0 <= start < words.size and any size: Size { @has_at(words, start, size) }
}

// Whether these are just the ends of the choices that start before `limit`.
spec fn Choices.have_ends(self, words: [Text], limit: Int, ends: [Size]) -> Bool {
  every end in ends {
    any start: Size {
      any size: Size {
        start < limit and @has_at(words, start, size) and end == start + size
      }
    }
  }
    and every start: Size {
      every size: Size {
        if start < limit and @has_at(words, start, size) {
          any end in ends { end == start + size }
        }
      }
    }
}

pub spec fn Choices.has_at(self, words: [Text], start: Int, size: Int) -> Bool {
  0 <= start < start + size <= words.size and @has(words[start..start + size])
}

pub spec fn Choices.has(self, run: [Text]) -> Bool {
  opaque
  @has_form(run) or any reading in @readings { all_fit(reading, run) }
}

pub spec fn Choices.has_form(self, run: [Text]) -> Bool {
  run.size >= 1 and has_key_of(@forms, run)
}

pub spec fn has_key_of(keys: [Key], run: [Text]) -> Bool {
  any key in keys { key == run.join(" ") }
}

pub proof fn each_side_occurs(truncated: Truncated, words: List<Text>) {
  require truncated.occurs(words)
  claim match truncated {
    :heading(choices) => choices.occur_at(words, 0)
    :phrase(_) => true
    :near(a, b, _) => (any start in 0..words.size { a.occur_at(words, start) })
      and any start in 0..words.size { b.occur_at(words, start) }
  }

  if truncated is :heading(choices) {
    prove if choices.has_form(words) { choices.has_at(words, 0, words.size) }
    prove every reading in choices.readings {
      if is_heading_of(reading, words) { choices.has_at(words, 0, reading.size) }
    }
  }
}
