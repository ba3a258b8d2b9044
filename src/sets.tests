import random
import server/scenarios
import ./query { Term }
import ./scenes { dialogue, with_library }

test "each search becomes a numbered set, which can be paged through" with scenarios {
  with_library(() => dialogue("""
    ann> FIND mississippi
    ERR missing choose collections with SELECT first
    ann> SELECT books
    OK 5 records
    ann> FIND subject:mississippi OR subject:whaling
    OK #1 4 records
    ann> FIND narwhal
    OK #2 0 records
    ann> FORMAT brief
    OK brief
    ann> SHOW #1 1 3
    * 1 Twain, Mark / Life on the Mississippi / 1883
    * 2 Clemens, Samuel / The Adventures of Tom Sawyer / 1876
    * 3 Twain, Mark / Adventures of Huckleberry Finn / 1884
    OK 1-3 of 4
    ann> SHOW 1 4
    * 4 Melville, Herman / Moby-Dick; or, The White Whale / 1851
    OK 4-4 of 4
    ann> SHOW 1 9223372036854775807
    OK none of 4
    ann> SHOW 1 1 101
    ERR syntax expected a count from 1 to 100
    ann> DROP 1
    OK dropped #1
    ann> SHOW 1
    ERR missing set #1 has been dropped
    ann> FIND year:1851
    OK #3 1 record
    ann> SETS
    * #2 0 records found in books by "narwhal"
    * #3 1 record found in books by year:"1851"
    OK 2 sets
    bo> FORMAT brief
    OK brief
    bo> SHOW 3
    ERR missing there is no set #3
    """))
}

test "a set keeps its members when the catalog changes" with scenarios {
  with_library(() => dialogue("""
    bo> FORMAT brief
    OK brief
    bo> SELECT books
    OK 5 records
    bo> FIND title:adventures
    OK #1 2 records
    ann> REPLACE 2 maps title="Tom Sawyer"
    OK replaced 2
    ann> WITHDRAW 3
    OK withdrew 3
    ann> ADD 9 books title="Alice's Adventures in Wonderland"
    OK added 9
    bo> SHOW 1
    * 2 - / Tom Sawyer / -
    * 3 (withdrawn) Twain, Mark / Adventures of Huckleberry Finn / 1884
    OK 1-2 of 2
    bo> FIND title:adventures
    OK #2 1 record
    """))
}

test "sets are combined, even if they came from different collections" with scenarios {
  with_library(() => dialogue("""
    ann> SELECT books
    OK 5 records
    ann> FIND mississippi
    OK #1 3 records
    ann> SELECT books maps
    OK 6 records
    ann> FIND title:mississippi
    OK #2 2 records
    ann> COMBINE 1 AND 2
    OK #3 1 record
    ann> COMBINE #2 or #1
    OK #4 4 records
    ann> COMBINE 4 NOT 3
    OK #5 3 records
    ann> COMBINE 1 AND 6
    ERR missing there is no set #6
    ann> COMBINE 1 XOR 2
    ERR syntax expected AND, OR or NOT
    ann> FORMAT brief
    OK brief
    ann> SHOW 5
    * 2 Clemens, Samuel / The Adventures of Tom Sawyer / 1876
    * 3 Twain, Mark / Adventures of Huckleberry Finn / 1884
    * 6 Éon, Louis / The Mississippi Delta / 1851
    OK 1-3 of 3
    """))
}

test "narrowing looks at the members as SHOW gives them, and at no other record" with scenarios {
  with_library(() => dialogue("""
    ann> SELECT books
    OK 5 records
    ann> FIND mississippi
    OK #1 3 records
    ann> SELECT maps
    OK 1 record
    ann> WITHDRAW 1
    OK withdrew 1
    ann> NARROW 1 title:mississippi
    OK #2 1 record
    ann> REPLACE 2 books author="Twain, Mark"
    OK replaced 2
    ann> NARROW 1 NOT author:twain
    OK #3 0 records
    ann> SETS
    * #1 3 records found in books by "mississippi"
    * #2 1 record narrowed from #1 by title:"mississippi"
    * #3 0 records narrowed from #1 by NOT author:"twain"
    OK 3 sets
    """))
}

test "a session that has made all the sets that it may still has them" {
  origin = Origin.search([], :all_of([]), 0)
  var sets = Sets { list: List.filled(max_sets - 1, NumberedSet { origin, members: none }) }
  expect sets.add(origin, Members.of([7])) == max_sets
  expect sets.add(origin, Members.of([8])) fails Rejection { code: :limit, .. }
  expect sets.members(max_sets).ids == [7]
}

// ## Recalling sets that share their steps

// Writes all that led to a set, with no set numbers.
fn Sets.story(self, number: SetNumber) -> Text {
  origin = @origin(number)
  sources = origin.sources().map(source => @story(source))
  version = if origin is :search(_, _, at) | :narrowing(_, _, at) { " at {at}" } else { "" }
  "{origin.renumbered(_ => 1).describe()}{version} ({sources.join(", ")})"
}

// Adds a set's steps once for each route to them, which is the most that any build has saved.
fn Sets.unfold(self, number: SetNumber, edit origins: List<Origin>) -> SetNumber {
  origin = @origin(number).renumbered(source => @unfold(source, edit origins))
  origins.push(origin)
  origins.size
}

// `commands` are those behind the set, in any session.
data SavedWork { snapshot: Snapshot, story: Text, commands: Set<Int> }

test "RECALL takes no more numbers than there were commands, however the set was made or saved" (
  seed: u32,
) {
  var rng = random.new(seed), saved = List<SavedWork>()
  for command in 1..=24 {
    var sets = Sets(), sources = List<SetNumber>(), commands = Set.of([command])
    for _ in 0..min(saved.size, [0, 1, 2, 2][rng.below(4)]) {
      work = saved[max(0, saved.size - 1 - rng.below(4))]
      used = sets.list.size
      number = sets.restore(work.snapshot)
      expect number - used <= work.commands.size
      expect sets.story(number) == work.story and sets.members(number).ids == work.snapshot.ids
      sources.push(number)
      commands.add_all(work.commands)
    }

    query = Query.term(Term(none, :phrase(["word{rng.below(2)}"])))
    origin: Origin = match sources {
      [first, second] => :combination(first, Operator.all[rng.below(3)], second)
      [of] if rng.below(2) == 0 => :narrowing(of, query, rng.below(2))
      [of] => :sorting(of, [SortKey { tag: :year, is_descending: rng.below(2) == 0 }])
      else => :search(["books"], query, rng.below(2))
    }

    number = sets.add(origin, Members.restore([command + 1, command]))
    var snapshot = sets.snapshot(number), unfolded = List<Origin>()
    expect snapshot.origins.size <= commands.size
    _ = sets.unfold(number, edit unfolded)
    if rng.below(2) == 0 { snapshot.origins = unfolded }
    saved.push(SavedWork { snapshot, story: sets.story(number), commands })
  }
}
