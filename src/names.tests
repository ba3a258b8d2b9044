import tasks
import server/scenarios
import ./scenes { dialogue, run_all, send, sign_in, with_server }

test "any cataloger may propose a cross-reference, and only an approver decides" with scenarios {
  with_server(() => {
    for client in ["ann", "bo"] { sign_in(client) }
    dialogue("""
      bo> PROPOSE Boz "Dickens, Charles"
      OK proposed "Boz" see "Dickens, Charles"
      ann> PROPOSE BOZ "dickens charles"
      ERR exists that has already been proposed
      bo> PROPOSE Boz "Scaggs, William"
      OK proposed "Boz" see "Scaggs, William"
      bo> APPROVE Boz "Dickens, Charles"
      ERR denied only an approver may do that
      ann> APPROVE Boz "Eliot, George"
      ERR missing that isn't a waiting proposal
      ann> APPROVE Boz "Dickens, Charles"
      OK approved "Boz" see "Dickens, Charles"
      ann> PROPOSALS
      * "Boz" see "Scaggs, William" by bo
      OK 1 proposal
      ann> APPROVE Boz "Scaggs, William"
      ERR conflict there is already "Boz" see "Dickens, Charles"
      bo> RETRACT Boz "Dickens, Charles"
      ERR denied only an approver may do that
      ann> RETRACT Boz "Scaggs, William"
      OK retracted "Boz" see "Scaggs, William"
      ann> RETRACT Boz "Scaggs, William"
      ERR missing there is no such cross-reference
      ann> PROPOSE Tibbs Boz
      ERR conflict there is already "Boz" see "Dickens, Charles"
      ann> PROPOSE "Dickens, Charles" Tibbs
      ERR conflict "Dickens, Charles" is a preferred form
      ann> PROPOSE Tibbs "TIBBS."
      ERR conflict those are the same form
      ann> PROPOSE "?" Tibbs
      ERR syntax expected a name of up to 500 bytes, with a letter or a digit
      """)
  })
}

test "of two approvals at once that would make a loop, only one succeeds" with scenarios {
  with_server(() => {
    pairs = ["Saki Munro", "Munro Saki"]
    for pair in pairs {
      sign_in(pair, "ann")
      run_all(["PROPOSE {pair}"], pair)
    }

    replies = simulate(only: [], () => tasks.map(pairs, pair => send(pair, "APPROVE {pair}")))
    expect replies.count(reply => reply.starts_with("OK")) == 1
    expect replies.count(reply => reply.starts_with("ERR conflict")) == 1
  })
}

// A build that didn't ignore case would have saved this.
fn as_written(variant: Str, preferred: Str) -> Reference {
  Reference {
    variant: Form { text: variant, key: variant },
    preferred: Form { text: preferred, key: preferred },
  }
}

test "an earlier build's cross-references are refiled, and any that then conflict wait again" {
  var names = Names()
  for (variant, preferred) in [
    ("Boz", "Dickens"),
    ("dickens", "Dickens"),
    ("saki", "munro"),
    ("Saki", "Eliot"),
    ("Munro", "Hector"),
  ] {
    names.propose(as_written(variant, preferred), "bo")
    names.approve(as_written(variant, preferred))
  }

  names.propose(as_written("Tibbs", "Dickens"), "bo")
  expect names.count_misfiled() == 5

  names.refile()
  expect names.count_misfiled() == 0
  expect names.all_forms("boz") == ["dickens", "boz"]
  expect names.all_forms("saki") == ["munro", "saki"]
  expect names.pending().map(each => "{each.reference.describe()} by {each.by}") == [
    `"Munro" see "Hector" by an upgrade`,
    `"Saki" see "Eliot" by an upgrade`,
    `"Tibbs" see "Dickens" by bo`,
  ]
}

test "when the most proposals are waiting, deciding one makes room" {
  var names = Names()
  for number in 0..10_000 { names.propose(as_written("alias{number}", "voltaire"), "bo") }
  expect names.propose(as_written("boz", "dickens"), "bo") fails Rejection { code: :limit, .. }
  names.approve(as_written("alias0", "voltaire"))
  expect names.propose(as_written("boz", "dickens"), "bo") succeeds
}

test "a proposal that's refiled as an approved cross-reference no longer waits, or hides it" {
  var names = Names()
  names.propose(as_written("boz", "dickens"), "bo")
  names.approve(as_written("boz", "dickens"))
  names.propose(as_written("Boz", "Dickens"), "bo")
  names.refile()
  waiting = names.pending().size

  names.retract(as_written("boz", "dickens"))
  expect names.all_forms("boz") == ["boz"]
  expect waiting == 0
}
