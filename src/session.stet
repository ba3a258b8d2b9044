// One client's dialogue: what it has chosen so far, and what each command does.
import net
import ./browsing { Headings }
import ./explaining { explain }
import ./filing { Cursor }
import ./following { follow }
import ./formats { Format }
import ./members { Members, Operator, combine }
import ./merges { Resolver, look_up }
import ./names { Names, Reference }
import ./protocol { Command, PageSize, Position }
import ./query { Query }
import ./record { Label, Record, RecordId, Tag }
import ./rejection { Rejection }
import ./reply { Reply, counted, listing }
import ./saved_sets { SavedSets }
import ./search
import ./sets { Origin, SetNumber, Sets }
import ./sorting { SortKey }
import ./staff { Cataloger, Staff }
import ./state { change, forget_set, read, save_set }

pub type Session {
  cataloger: Cataloger? = none,
  format: Format? = none,
  collections: List<Label> = [],
  sets: Sets = Sets(),
}

pub fn Session.new() -> Session { Session {} }

// Every command goes through here, so these claims hold for all of them.
pub fn Session.run(edit self, command: Command, staff: Staff, socket: net.Conn) -> Reply {
  // A set keeps its number, its members and their order, through any command but its own DROP.
  claim every number: SetNumber {
    if (old @sets).ids_of(number) is some(ids) and command != :drop(number) {
      @sets.ids_of(number) == ids
    }
  }

  // A refused command leaves the session as it was.
  claim if fails { identical(self, old self) }

  // A session is only signed in by LOGIN, as the token's holder, and each change is made for them.
  claim @cataloger == old @cataloger
    or (command is :login(token)
      and any Staff.sign_in(_, _, given) returned cataloger {
        given == token and @cataloger == cataloger
      })

  // No set passes from one cataloger to another, since it may be one that they saved.
  claim if (old @cataloger) is some(earlier) and @cataloger?.name != earlier.name {
    every number: SetNumber { @sets.ids_of(number) is none }
  }

  claim before change(by, _) { old @cataloger == by }

  // Saved sets are only read and written as the cataloger who has signed in (see privacy.stet).
  claim before SavedSets.get(_, owner, _) { old @cataloger == owner }
  claim before SavedSets.list(_, owner) { old @cataloger == owner }
  claim before SavedSets.save(_, owner, _, _) { old @cataloger == owner }

  // A saved set is only removed by its owner's FORGET of that name.
  claim before SavedSets.forget(_, owner, name) {
    old @cataloger == owner and command == :forget(name)
  }

  // Only an approver decides on a cross-reference.
  claim before Names.approve(_, _) { (old @cataloger)?.is_approver == true }
  claim before Names.retract(_, _) { (old @cataloger)?.is_approver == true }

  @dispatch(command, staff, socket)
}

fn Session.dispatch(edit self, command: Command, staff: Staff, socket: net.Conn) -> Reply {
  match command {
    :login(token) => @login(token, staff, socket)
    :format(offered) => @choose_format(offered)
    :collections => list_collections()
    :select(names) => @select(names)
    :browse(tag, cursor, count) => @browse(tag, cursor, count)
    :find(query) => @find(query)
    :narrow(number, query) => @narrow(number, query)
    :combine(first, operator, second) => @combine(first, operator, second)
    :sort(number, keys) => @sort(number, keys)
    :show(number, start, count) => @show(number, start, count)
    :explain(number, id) => @explain(number, id)
    :sets => @list_sets()
    :drop(number) => @drop(number)
    :save(number, name) => @save(number, name)
    :saved => @list_saved()
    :recall(name) => @recall(name)
    :forget(name) => @forget(name)
    :get(id) => @get(id)
    :add(id, record) => @add(id, record)
    :replace(id, record) => @replace(id, record)
    :withdraw(id) => @withdraw(id)
    :merge(duplicate, kept) => @merge(duplicate, kept)
    :propose(reference) => @propose(reference)
    :proposals => list_proposals()
    :approve(reference) => @approve(reference)
    :retract(reference) => @retract(reference)
    :quit => Reply { summary: "bye" }
  }
}

// ## Signing in, choosing and browsing

fn Session.login(edit self, token: Str, staff: Staff, socket: net.Conn) -> Reply {
  cataloger = staff.sign_in(socket, token)
  if @cataloger is some(earlier) and earlier.name != cataloger.name and not @sets.is_empty() {
    fail Rejection(:denied, "DROP this session's sets first, or connect again")
  }

  @cataloger = cataloger
  Reply { summary: "hello {cataloger.name}" }
}

fn Session.choose_format(edit self, offered: [Text]) -> Reply {
  format = formats.agree(offered)
  @format = format
  Reply { summary: format.name }
}

fn list_collections() -> Reply {
  lines = read(state => {
    state.catalog.collections()
      .map(name => "{name} {counted(state.catalog.size_of(name), "record")}")
  })

  listing("collection", lines)
}

fn Session.select(edit self, names: [Label]) -> Reply {
  var collections = names.sorted()
  collections.dedup()
  sizes = read(state => collections.map(name => state.catalog.size_of(name)))
  if sizes.find(0) is some(at) {
    fail Rejection(:missing, "there is no collection {collections[at]}")
  }

  @collections = collections
  Reply { summary: counted(sizes.sum(), "record") }
}

fn Session.browse(self, tag: Tag, cursor: Cursor, count: PageSize) -> Reply {
  collections = @selected()
  lines = read(state => {
    Headings { catalog: state.catalog, names: state.names, collections, tag }.page(cursor, count)
  })

  listing("heading", lines)
}

// ## Numbered sets
// Each claim here says that a command works on the sets that it names, and that the new set holds
// the answer. The functions that they call claim what that answer is.

fn Session.find(edit self, query: Query) -> Reply {
  claim before search.find(_, collections, followed) {
    collections == old @collections and follow(_, query) returned followed
  }

  claim if succeeds {
    any search.find returned found { @sets.newest_ids() == found.ids }
  }

  collections = @selected()
  (origin, found) = read(state => {
    followed = follow(state.names, query)
    found_by = Origin.search(collections, followed, state.catalog.version)
    (found_by, search.find(state.catalog, collections, followed))
  })

  @add_set(origin, found)
}

fn Session.narrow(edit self, number: SetNumber, query: Query) -> Reply {
  claim before search.narrow(_, members, followed) {
    (old @sets).ids_of(number) == members.ids and follow(_, query) returned followed
  }

  claim if succeeds {
    any search.narrow returned kept { @sets.newest_ids() == kept.ids }
  }

  (origin, kept) = read(state => {
    followed = follow(state.names, query)
    kept_by = Origin.narrowing(number, followed, state.catalog.version)
    (kept_by, search.narrow(state.catalog, @sets.members(number), followed))
  })

  @add_set(origin, kept)
}

fn Session.combine(edit self, first: SetNumber, operator: Operator, second: SetNumber) -> Reply {
  claim before combine(a, by_operator, b) {
    (old @sets).ids_of(first) == a.ids
      and by_operator == operator
      and (old @sets).ids_of(second) == b.ids
  }

  claim if succeeds {
    any combine returned combined { @sets.newest_ids() == combined.ids }
  }

  // This needs no records, but large sets take long enough that other sessions should get turns.
  combined = read(_ => combine(@sets.members(first), operator, @sets.members(second)))
  @add_set(:combination(first, operator, second), combined)
}

fn Session.sort(edit self, number: SetNumber, keys: List<SortKey>) -> Reply {
  claim before sorting.sort(_, members, by_keys) {
    (old @sets).ids_of(number) == members.ids and by_keys == keys
  }

  claim if succeeds {
    any sorting.sort returned sorted { @sets.newest_ids() == sorted.ids }
  }

  sorted = read(state => sorting.sort(state.catalog, @sets.members(number), keys))
  @add_set(:sorting(number, keys), sorted)
}

fn Session.add_set(edit self, origin: Origin, take members: Members) -> Reply {
  number = @sets.add(origin, members)
  @announce(number)
}

fn Session.announce(self, number: SetNumber) -> Reply {
  Reply { summary: "#{number} {counted(@sets.members(number).size(), "record")}" }
}

fn Session.show(self, number: SetNumber, start: Position, count: PageSize) -> Reply {
  claim before Members.page(members, skipped, size) {
    @sets.ids_of(number) == members.ids and skipped == start - 1 and size == count
  }

  format = @agreed_format()
  members = @sets.members(number)
  page = members.page(start - 1, count)
  lines = read(state => {
    var resolver = Resolver(state.catalog)
    page.map(id => format.line(id, resolver.kept(id)))
  })

  range = if page.is_empty() { "none" } else { "{start}-{start + page.size - 1}" }
  Reply { lines, summary: "{range} of {members.size()}" }
}

fn Session.explain(self, number: SetNumber, id: RecordId) -> Reply {
  lines = read(state => explain(state.catalog, @sets, number, id))
  Reply { lines, summary: "record {id} in #{number}" }
}

fn Session.list_sets(self) -> Reply {
  var lines = List<Text>()
  for at, numbered in @sets.list {
    members = numbered.members else continue
    lines.push("#{at + 1} {counted(members.size(), "record")} {numbered.origin.describe()}")
  }

  listing("set", lines)
}

fn Session.drop(edit self, number: SetNumber) -> Reply {
  @sets.drop(number)
  Reply { summary: "dropped #{number}" }
}

// ## Saved sets

fn Session.save(self, number: SetNumber, name: Label) -> Reply {
  claim before SavedSets.save(_, owner, saved_as, snapshot) {
    @cataloger == owner and saved_as == name and @sets.ids_of(number) == snapshot.ids
  }

  claim if succeeds { SavedSets.save returned _ and change returned _ }

  owner = @signed_in()
  snapshot = @sets.snapshot(number)
  save_set(owner, name, snapshot)
  Reply { summary: "saved {name}" }
}

fn Session.recall(edit self, name: Label) -> Reply {
  claim before SavedSets.get(_, _, saved_as) { saved_as == name }
  claim if succeeds {
    any SavedSets.get returned snapshot { @sets.newest_ids() == snapshot.ids }
  }

  owner = @signed_in()
  number = @sets.restore(read(state => state.saved_sets.get(owner, name)))
  @announce(number)
}

fn Session.list_saved(self) -> Reply {
  owner = @signed_in()
  saved = read(state => state.saved_sets.list(owner))
  listing("set", saved.map(((name, size)) => "{name} {counted(size, "record")}"))
}

fn Session.forget(self, name: Label) -> Reply {
  forget_set(@signed_in(), name)
  Reply { summary: "forgot {name}" }
}

// ## Records

fn Session.get(self, id: RecordId) -> Reply {
  format = @agreed_format()
  kept = read(state => look_up(state.catalog, id))
  summary = if kept.id == id { "record {id}" } else { "record {kept.id} replaces {id}" }
  Reply { lines: [format.line(kept.id, kept)], summary }
}

fn Session.add(self, id: RecordId, record: Record) -> Reply {
  change(@signed_in(), state => state.catalog.add(id, record))
  Reply { summary: "added {id}" }
}

fn Session.replace(self, id: RecordId, record: Record) -> Reply {
  led_to = change(@signed_in(), state => {
    kept = look_up(state.catalog, id)
    state.catalog.replace(id, record)
    kept.id
  })

  undone = if led_to == id { "" } else { ", no longer merged into {led_to}" }
  Reply { summary: "replaced {id}{undone}" }
}

fn Session.withdraw(self, id: RecordId) -> Reply {
  change(@signed_in(), state => state.catalog.withdraw(id))
  Reply { summary: "withdrew {id}" }
}

fn Session.merge(self, duplicate: RecordId, kept: RecordId) -> Reply {
  change(@signed_in(), state => state.catalog.merge(duplicate, kept))
  Reply { summary: "merged {duplicate} into {kept}" }
}

// ## Cross-references

fn Session.propose(self, reference: Reference) -> Reply {
  cataloger = @signed_in()
  change(cataloger, state => state.names.propose(reference, cataloger.name))
  Reply { summary: "proposed {reference.describe()}" }
}

fn list_proposals() -> Reply {
  pending = read(state => state.names.pending())
  listing("proposal", pending.map(each => "{each.reference.describe()} by {each.by}"))
}

fn Session.approve(self, reference: Reference) -> Reply {
  change(@approver(), state => state.names.approve(reference))
  Reply { summary: "approved {reference.describe()}" }
}

fn Session.retract(self, reference: Reference) -> Reply {
  change(@approver(), state => state.names.retract(reference))
  Reply { summary: "retracted {reference.describe()}" }
}

// ## What a command may need first

fn Session.selected(self) -> List<Label> {
  if @collections.is_empty() {
    fail Rejection(:missing, "choose collections with SELECT first")
  }

  @collections
}

fn Session.signed_in(self) -> Cataloger {
  @cataloger else fail Rejection(:denied, "sign in with LOGIN first")
}

fn Session.approver(self) -> Cataloger {
  cataloger = @signed_in()
  if not cataloger.is_approver { fail Rejection(:denied, "only an approver may do that") }
  cataloger
}

fn Session.agreed_format(self) -> Format {
  @format else fail Rejection(:format, "agree on one with FORMAT first")
}
