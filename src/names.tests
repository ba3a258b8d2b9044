import tasks
import server/scenarios
import ./scenes { dialogue, send, sign_in, with_server }

test "any cataloger may propose a cross-reference, and only an approver decides" with scenarios {
  with_server(() => {
    for client in ["ann", "bo"] { sign_in(client) }
    dialogue("""
      bo> PROPOSE Boz "Dickens, Charles"
      OK proposed "Boz" see "Dickens, Charles"
      ann> PROPOSE BOZ "dickens charles"
      ERR exists that has already been proposed
      bo> PROPOSE Boz "Scaggs, William"
      OK proposed "Boz" see "Scaggs, William"
      bo> APPROVE Boz "Dickens, Charles"
      ERR denied only an approver may do that
      ann> APPROVE Boz "Eliot, George"
      ERR missing that isn't a waiting proposal
      ann> APPROVE Boz "Dickens, Charles"
      OK approved "Boz" see "Dickens, Charles"
      ann> PROPOSALS
      * "Boz" see "Scaggs, William" by bo
      OK 1 proposal
      ann> APPROVE Boz "Scaggs, William"
      ERR conflict there is already "Boz" see "Dickens, Charles"
      bo> RETRACT Boz "Dickens, Charles"
      ERR denied only an approver may do that
      ann> RETRACT Boz "Scaggs, William"
      OK retracted "Boz" see "Scaggs, William"
      ann> RETRACT Boz "Scaggs, William"
      ERR missing there is no such cross-reference
      ann> PROPOSE Tibbs Boz
      ERR conflict there is already "Boz" see "Dickens, Charles"
      ann> PROPOSE "Dickens, Charles" Tibbs
      ERR conflict "Dickens, Charles" is a preferred form
      ann> PROPOSE Tibbs "TIBBS."
      ERR conflict those are the same form
      ann> PROPOSE "?" Tibbs
      ERR syntax expected a name of up to 500 bytes, with a letter or a digit
      """)
  })
}

test "of two approvals at once that would make a loop, only one succeeds" with scenarios {
  with_server(() => {
    pairs = ["Saki Munro", "Munro Saki"]
    for pair in pairs {
      sign_in(pair, "ann")
      expect send(pair, "PROPOSE {pair}").starts_with("OK")
    }

    replies = simulate(only: [], () => tasks.map(pairs, pair => send(pair, "APPROVE {pair}")))
    expect replies.count(reply => reply.starts_with("OK")) == 1
    expect replies.count(reply => reply.starts_with("ERR conflict")) == 1
  })
}
