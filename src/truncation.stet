// What a term matches if it has a truncated word.
import ./query { Words }
import ./stars { all_fit, fit_start }
import ./words { Key }

// All that one of the term's texts stands for: its own readings, and the forms of the names that
// they lead to. A stem may lead to thousands of those, so they're sorted, and aren't tried one by
// one.
pub data Choices { readings: List<Words>, forms: List<Key> = [] } where forms.is_sorted()

pub type Truncated = heading(Choices) | phrase(Choices) | near(Choices, Choices, gap: u16)

pub inline fn Truncated.map(self, change: fn(Choices) -> Choices) -> Truncated {
  match self {
    :heading(choices) => :heading(change(choices))
    :phrase(choices) => :phrase(change(choices))
    :near(first, second, gap) => :near(change(first), change(second), gap)
  }
}

pub fn Truncated.is_in(self, words: [Text]) -> Bool {
  claim result == @occurs(words)

  match self {
    :heading(choices) => choices.readings.any(reading => fits_heading(reading, words))
      or choices.form_sizes(words).has(words.size)
    :phrase(choices) => not choices.starts(words).is_empty()
    :near(first, second, gap) => {
      is_followed(first, second, gap, words) or is_followed(second, first, gap, words)
    }
  }
}

// Further words may follow a last one that's truncated.
pub fn fits_heading(reading: Words, words: [Text]) -> Bool {
  fit_start(reading, words)
    and (words.size == reading.size or reading[reading.size - 1].ends_with("*"))
}

fn is_followed(first: Choices, second: Choices, gap: u16, words: [Text]) -> Bool {
  later_starts = second.starts(words)
  not later_starts.is_empty() and first.starts(words).any(start => {
    first.sizes(words[start..])
      .any(size => later_starts.any(later => 0 <= later - (start + size) <= gap))
  })
}

fn Choices.starts(self, words: [Text]) -> List<Size> {
  var starts = List<Size>()
  for start in 0..words.size {
    if not @sizes(words[start..]).is_empty() { starts.push(start) }
  }

  starts
}

// Returns the number of words in each choice that these words begin with.
fn Choices.sizes(self, words: [Text]) -> List<Size> {
  var sizes = @form_sizes(words)
  for reading in @readings {
    if fit_start(reading, words) { sizes.push(reading.size) }
  }

  sizes
}

fn Choices.form_sizes(self, words: [Text]) -> List<Size> {
  var sizes = List<Size>(), key = ""
  if @forms.is_empty() { return sizes }
  for at, word in words {
    if at > 0 { key.add(" ") }
    key.add(word)
    next = @forms.get(@forms.partition_point(form => form < key)) else break
    if not next.starts_with(key) { break }
    if next == key { sizes.push(at + 1) }
  }

  sizes
}

// ## What the claims mean by a match

pub spec fn Truncated.occurs(self, words: [Text]) -> Bool {
  match self {
    :heading(choices) => choices.has_form(words)
      or any reading in choices.readings { is_heading_of(reading, words) }
    :phrase(choices) => any start in 0..words.size { choices.occur_at(words, start) }
    :near(a, b, gap) => occurs_before(a, b, gap, words) or occurs_before(b, a, gap, words)
  }
}

pub spec fn is_heading_of(reading: Words, words: [Text]) -> Bool {
  reading.size <= words.size
    and all_fit(reading, words[..reading.size])
    and (words.size == reading.size or reading[reading.size - 1].ends_with("*"))
}

spec fn occurs_before(first: Choices, second: Choices, gap: Int, words: [Text]) -> Bool {
  any start in 0..words.size {
    any end in start + 1..words.size {
      first.has(words[start..end])
        and any later in end..words.size { later <= end + gap and second.occur_at(words, later) }
    }
  }
}

pub spec fn Choices.occur_at(self, words: [Text], start: Int) -> Bool {
  0 <= start and any end in start + 1..words.size + 1 { @has(words[start..end]) }
}

pub spec fn Choices.has(self, run: [Text]) -> Bool {
  @has_form(run) or any reading in @readings { all_fit(reading, run) }
}

pub spec fn Choices.has_form(self, run: [Text]) -> Bool {
  run.size >= 1 and any form in @forms { form == run.join(" ") }
}
