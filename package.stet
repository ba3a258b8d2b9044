stet 55 sha384:26ddffcae810c9e652173bd82c143449b901fbec22662ef3d37be99e9c436ea6b13803723d2f2c6d0cbd96cded67af8a

// All that this program may access.
limits src/main.stet
  may listen on $--listen
  may read $BACKUP_SENT
  may edit $--data, data
  nobody may use saved_state.Tx.skip_proof

  // Its `change` is the only way for a session to write, and asks for a cataloger who has signed in.
  only src/state may use saved_state.Database.change
  only src/main may use src/state.refile_names

  // No claim says whose totals these are asked for, so they're only for the proof.
  only src/privacy may use src/saved_sets.SavedSets.count, src/saved_sets.SavedSets.total_members
  only src/privacy may use src/saved_sets.SavedSets.total_step_bytes
  only src/privacy may use src/saved_sets.SavedSets.measure_steps
