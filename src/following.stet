// Follows the approved cross-references, so that a search for one form of a name is for all of
// them.
import ./names { Names }
import ./query { Pattern, Query, Term, Words }
import ./words { Key, key_of_words }

pub fn follow(names: Names, query: Query) -> Query {
  claim if names.has_no_chain() { expands_to(names, query, result) }

  match query {
    :term(term) => :term(follow_term(names, term))
    :all_of(parts) => :all_of(parts.map(part => follow(names, part)))
    :any_of(parts) => :any_of(parts.map(part => follow(names, part)))
    :without(part) => :without(follow(names, part))
  }
}

fn follow_term(names: Names, term: Term) -> Term {
  claim if names.has_no_chain() { term_expands_to(names, term, result) }

  if term.tag is some(tag) and not tag.holds_names() { return term }
  sought: List<Pattern> = match term.asked {
    :heading(words) => forms_of(names, words).map(form => Pattern.heading(form))
    :phrase(words) => forms_of(names, words).map(form => Pattern.phrase(form))
    :near(first, second, gap) => pairs(forms_of(names, first), forms_of(names, second), gap)
  }

  Term { ..term, sought }
}

fn pairs(firsts: [Words], seconds: [Words], gap: u16) -> List<Pattern> {
  claim every pattern in result {
    pattern is :near(a, b, its_gap) and firsts.has(a) and seconds.has(b) and its_gap == gap
  }

  claim every a in firsts {
    every b in seconds { result.has(Pattern.near(a, b, gap)) }
  }

  firsts.flat_map(a => seconds.map(b => Pattern.near(a, b, gap)))
}

fn forms_of(names: Names, words: Words) -> List<Words> {
  claim if names.has_no_chain() {
    every form: Words { result.has(form) == is_form_of(names, form, words) }
  }

  names.all_forms(key_of_words(words)).map(key => words_in(key))
}

fn words_in(key: Key) -> Words {
  claim result == key.parts(' ')

  Words(key.split(' ').map(word => Text(word)))
}

// ## What the claims mean by following

// The query keeps its shape, and each term seeks every form of its names and nothing else.
pub spec fn expands_to(names: Names, query: Query, followed: Query) -> Bool {
  match query {
    :term(term) => followed is :term(other) and term_expands_to(names, term, other)
    :all_of(parts) => followed is :all_of(others)
      and parts.size == others.size
      and every at in 0..parts.size { expands_to(names, parts[at], others[at]) }
    :any_of(parts) => followed is :any_of(others)
      and parts.size == others.size
      and every at in 0..parts.size { expands_to(names, parts[at], others[at]) }
    :without(part) => followed is :without(other) and expands_to(names, part, other)
  }
}

spec fn term_expands_to(names: Names, term: Term, followed: Term) -> Bool {
  if term.tag is not none | some(:author | :subject) { return followed == term }
  followed == Term { ..term, sought: followed.sought } and every pattern: Pattern {
    followed.sought.has(pattern) == match (pattern, term.asked) {
      (:heading(form), :heading(name)) | (:phrase(form), :phrase(name)) =>
        is_form_of(names, form, name)
      (:near(a, b, gap), :near(first, second, asked_gap)) =>
        is_form_of(names, a, first) and is_form_of(names, b, second) and gap == asked_gap
      else => false
    }
  }
}

spec fn is_form_of(names: Names, form: Words, name: Words) -> Bool {
  any key: Key {
    form == key.parts(' ') and names.preferred_form(key) == names.preferred_form(key_of_words(name))
  }
}

// A name is one of its own forms, so following it never loses a record.
pub proof fn name_is_own_form(names: Names, name: Words) {
  require every word in name { not word.has(' ') }
  claim if key_of_words(name) returns _ { is_form_of(names, name, name) }

  joined_words_split(name)
}

proof fn joined_words_split(words: [Text]) {
  require words.size >= 1, every word in words { not word.has(' ') }
  claim words.join(" ").parts(' ') == words

  if words.size > 1 { joined_words_split(words[..words.size - 1]) }
}
