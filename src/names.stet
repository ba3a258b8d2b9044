// The cross-references from variant forms of authors' names to their preferred forms.
import server/store
import ./filing { Cursor }
import ./rejection { Rejection }
import ./tokens { Tokens, expected, quote }
import ./words { Key, key_of }

const max_form_size = 500
const max_proposals = 10_000

// One way of writing a name. Two forms with the same key are the same form.
pub data Form { text: Text, key: Key }

pub fn read_form(edit input: Tokens) -> Form {
  what = "a name of up to {max_form_size} bytes, with a letter or a digit"
  text = input.text(what)
  key = key_of(text)
  if key.is_empty() or text.size > max_form_size { fail expected(what) }
  if key.size > max_form_size {
    fail expected("a name of up to {max_form_size} bytes once it's spelled out")
  }

  Form { text, key }
}

pub data Reference { variant: Form, preferred: Form }

pub fn Reference.describe(self) -> Text { "{quote(@variant.text)} see {quote(@preferred.text)}" }

fn Reference.keys(self) -> (Key, Key) { (@variant.key, @preferred.key) }

fn Reference.rekeyed(self) -> Reference {
  Reference {
    variant: Form { ..@variant, key: key_of(@variant.text) },
    preferred: Form { ..@preferred, key: key_of(@preferred.text) },
  }
}

// Whether it was saved by a build that cut its forms into other words.
fn Reference.is_misfiled(self) -> Bool { self != @rekeyed() }

pub data Proposal { reference: Reference, by: Text }

data ReferenceIndexes { preferred: store.Index<Key>, either_form: store.Index<Key> }

ReferenceIndexes is store.Indexes<Key, Reference> {
  fn add_keys(edit self, variant: Key, reference: Reference) {
    @preferred.add(reference.preferred.key)
    @either_form.add(variant)
    @either_form.add(reference.preferred.key)
  }
}

pub type Names {
  proposals: store.Table<(Key, Key), Proposal> = store.Table(),
  approved: store.Table<Key, Reference, store.InMemory, ReferenceIndexes> = store.Table(),
}

pub Names is store.Tables

// A preferred form is never itself a variant, so one step always reaches it.
pub spec fn Names.has_no_chain(self) -> Bool {
  every variant: Key {
    if @approved.row(variant) is some(reference) { @approved.row(reference.preferred.key) is none }
  }
}

pub fn Names.new() -> Names {
  claim result.has_no_chain()

  Names {}
}

pub spec fn Names.is_variant_of(self, variant: Key, preferred: Key) -> Bool {
  @approved.row(variant) is some(reference) and reference.preferred.key == preferred
}

pub spec fn Names.preferred_form(self, form: Key) -> Key {
  if @approved.row(form) is some(reference) { reference.preferred.key } else { form }
}

pub spec fn Names.mentions(self, form: Key) -> Bool {
  any variant: Key {
    @approved.row(variant) is some(reference)
      and (form == variant or form == reference.preferred.key)
  }
}

// Whether the text is on either side of one of the name's approved cross-references.
pub spec fn Names.is_written_as(self, form: Key, text: Text) -> Bool {
  any variant: Key {
    @approved.row(variant) is some(reference)
      and reference.preferred.key == @preferred_form(form)
      and (text == reference.variant.text or text == reference.preferred.text)
  }
}

// Returns the name's preferred form and then its variants. A form that no approved cross-reference
// mentions is the only form of its name.
pub fn Names.all_forms(self, form: Key) -> List<Key> {
  // No form of the name is left out, and no other name's form gets in.
  claim if @has_no_chain() {
    every other: Key {
      result.has(other) == (@preferred_form(other) == @preferred_form(form))
    }
  }

  @with_variants(@preferred_key(form))
}

pub fn Names.preferred_key(self, form: Key) -> Key { @approved.get(form)?.preferred.key else form }

fn Names.with_variants(self, preferred: Key) -> List<Key> {
  [preferred] + @approved.all_with_key(it => it.preferred, preferred).keys()
}

// Whether an approved cross-reference has this form, on either side.
pub fn Names.is_approved(self, form: Key) -> Bool {
  claim result == @mentions(form)

  @approved.has(form) or @approved.count_by(it => it.preferred, form) > 0
}

// Returns both forms in each of the name's approved cross-references, as the approver wrote them.
pub fn Names.written_forms(self, form: Key) -> List<Text> {
  claim if @has_no_chain() {
    every text: Text { result.has(text) == @is_written_as(form, text) }
  }

  references = @all_forms(form).filter_map(key => @approved.get(key))
  references.flat_map(reference => [reference.variant.text, reference.preferred.text])
}

// Returns the variant and the preferred form of each approved cross-reference in which either
// begins with `start`.
pub fn Names.starting_with(self, start: Key) -> List<(Key, Key)> {
  claim every pair in result { @is_variant_of(pair.0, pair.1) }
  claim every variant: Key {
    if @approved.row(variant) is some(reference)
        and (variant.starts_with(start) or reference.preferred.key.starts_with(start)) {
      result.has((variant, reference.preferred.key))
    }
  }

  variants = @approved.all_by(it => it.either_form).with_prefix(start).keys()
  variants.map(variant => (variant, @preferred_key(variant)))
}

// Returns the next variant or preferred form that's in an approved cross-reference.
pub fn Names.next_form(self, cursor: Cursor) -> Key? {
  all = @approved.all_by(it => it.either_form)
  var rows = match cursor.direction {
    :from => all.from(cursor.key)
    :after => all.after(cursor.key)
    :before => all.before(cursor.key).reversed()
  }

  (variant, preferred) = (try rows.next()).value().keys()
  cursor.nearest([variant, preferred])
}

// Writes a form as it was approved, or returns none if it wasn't.
pub fn Names.describe_form(self, form: Key) -> Text? {
  if @approved.get(form) is some(reference) { return reference.describe() }
  var rows = @approved.all_with_key(it => it.preferred, form)
  quote((try rows.next()).value().preferred.text)
}

pub fn Names.pending(self) -> List<Proposal> { @proposals.all().values() }

pub fn Names.propose(edit self, reference: Reference, by: Str) {
  // A proposal changes no search.
  claim identical(@approved, old @approved)

  @check_fits(reference)
  if @proposals.has(reference.keys()) { fail Rejection(:exists, "that has already been proposed") }
  if @proposals.size() >= max_proposals {
    fail Rejection(:limit, "{max_proposals} proposals are already waiting")
  }

  @proposals.insert(reference.keys(), Proposal { reference, by })
}

// The forms are kept as the approver wrote them.
pub fn Names.approve(edit self, reference: Reference) {
  claim if (old self).has_no_chain() { @has_no_chain() }

  if not @proposals.has(reference.keys()) {
    fail Rejection(:missing, "that isn't a waiting proposal")
  }

  // Something else may have been approved since this was proposed.
  @check_fits(reference)
  @proposals.remove(reference.keys())
  @approved.insert(reference.variant.key, reference)
}

// Removes an approved cross-reference, or turns down a proposal.
pub fn Names.retract(edit self, reference: Reference) {
  claim if (old self).has_no_chain() { @has_no_chain() }

  // Once that's confirmed, no search follows it and nobody can approve it.
  claim if succeeds {
    not @is_variant_of(reference.variant.key, reference.preferred.key)
      and @proposals.row((reference.variant.key, reference.preferred.key)) is none
  }

  (is_waiting, is_approved) = (@proposals.has(reference.keys()), @has_approved(reference))
  if not (is_waiting or is_approved) {
    fail Rejection(:missing, "there is no such cross-reference")
  }

  if is_waiting { @proposals.remove(reference.keys()) }
  if is_approved { @approved.remove(reference.variant.key) }
}

fn Names.has_approved(self, reference: Reference) -> Bool {
  @approved.get(reference.variant.key)?.preferred.key == reference.preferred.key
}

pub fn Names.count_misfiled(self) -> Int {
  @approved.all().values().count(reference => reference.is_misfiled())
    + @pending().count(proposal => proposal.reference.is_misfiled())
}

// Gives each form the key that a search for it has now. That can make two forms into one, so an
// approved cross-reference may no longer be needed, or may conflict and have to be decided again.
pub fn Names.refile(edit self) {
  claim if (old self).has_no_chain() { @has_no_chain() }

  proposals = @pending().filter(proposal => proposal.reference.is_misfiled())
  for proposal in proposals { @proposals.remove(proposal.reference.keys()) }
  for proposal in proposals {
    reference = proposal.reference.rekeyed()
    @proposals.put(reference.keys(), Proposal { ..proposal, reference })
  }

  references = @approved.all().values().filter(reference => reference.is_misfiled())
  for reference in references { @approved.remove(reference.variant.key) }
  for reference in references { @approve_again(reference.rekeyed()) }

  // Turning one of these down would retract the approved one too.
  repeats = @pending().filter(proposal => @has_approved(proposal.reference))
  for proposal in repeats { @proposals.remove(proposal.reference.keys()) }
}

fn Names.approve_again(edit self, reference: Reference) {
  claim if (old self).has_no_chain() { @has_no_chain() }

  if @all_forms(reference.preferred.key).has(reference.variant.key) { return }
  @check_fits(reference) catch _ {
    return @proposals.put(reference.keys(), Proposal { reference, by: "an upgrade" })
  }

  @approved.insert(reference.variant.key, reference)
}

fn Names.check_fits(self, reference: Reference) {
  (variant, preferred) = reference.keys()
  if variant == preferred { fail Rejection(:conflict, "those are the same form") }
  if (@approved.get(variant) else @approved.get(preferred)) is some(other) {
    fail Rejection(:conflict, "there is already {other.describe()}")
  }

  if @approved.count_by(it => it.preferred, variant) > 0 {
    fail Rejection(:conflict, "{quote(reference.variant.text)} is a preferred form")
  }
}
