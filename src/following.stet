// Follows the approved cross-references, so that a search for one form of a name is for all of
// them.
import ./names { Names }
import ./query { Pattern, Query, Term, Words }
import ./record { Record, Tag }
import ./words { key_of_words }

pub fn follow(names: Names, query: Query) -> Query {
  claim if query is :term(term) { result == :term(follow_term(names, term)) }

  match query {
    :term(term) => :term(follow_term(names, term))
    :all_of(parts) => :all_of(parts.map(part => follow(names, part)))
    :any_of(parts) => :any_of(parts.map(part => follow(names, part)))
    :without(part) => :without(follow(names, part))
  }
}

fn follow_term(names: Names, term: Term) -> Term {
  if term.tag is some(tag) and not tag.holds_names() { return term }
  sought: List<Pattern> = match term.asked {
    :heading(words) => forms_of(names, words).map(form => Pattern.heading(form))
    :phrase(words) => forms_of(names, words).map(form => Pattern.phrase(form))
    :near(first, second, gap) => {
      second_forms = forms_of(names, second)
      forms_of(names, first).flat_map(a => second_forms.map(b => Pattern.near(a, b, gap)))
    }
  }

  Term { ..term, sought }
}

fn forms_of(names: Names, words: Words) -> List<Words> {
  names.all_forms(key_of_words(words)).map(key => Words(key.split(' ').map(word => Text(word))))
}

// A heading or a phrase that's an approved variant matches the same records as its preferred form.
pub proof fn variant_matches_as_preferred(
  names: Names,
  tag: Tag?,
  variant: Words,
  preferred: Words,
  record: Record,
) {
  require names.has_no_chain(), names.leads_to(key_of_words(variant), key_of_words(preferred))
  require tag is none or tag == :author or tag == :subject
  claim follow(names, :term(Term(tag, :heading(variant)))).matches(record)
    == follow(names, :term(Term(tag, :heading(preferred)))).matches(record)
  claim follow(names, :term(Term(tag, :phrase(variant)))).matches(record)
    == follow(names, :term(Term(tag, :phrase(preferred)))).matches(record)
}
