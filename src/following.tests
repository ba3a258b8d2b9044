import server/scenarios
import ./scenes { approve, dialogue, found, run_all, send, with_library }

test "every form of a name finds the same records, each listed once" with scenarios {
  with_library(() => {
    approve("Clemens, Samuel", "Twain, Mark")
    approve("Snodgrass, Quintus", "Twain, Mark")
    for name in ["Twain, Mark", "clemens samuel", "Snodgrass, Quintus"] {
      for field in ["author=", "author:", ""] { expect found("{field}\"{name}\"") == [1, 2, 3, 5] }
      expect found("NOT author=\"{name}\"") == [4, 6]
    }
  })
}

test "a cross-reference is only followed while it's approved" with scenarios {
  with_library(() => {
    reference = `"Clemens, Samuel" "Twain, Mark"`
    for (command, as_variant, as_preferred) in [
      ("PROPOSE", "2 5", "1 3 5"),
      ("APPROVE", "1 2 3 5", "1 2 3 5"),
      ("RETRACT", "2 5", "1 3 5"),
    ] {
      run_all(["{command} {reference}"])
      expect found(`author="Clemens, Samuel"`).map(id => "{id}").join(" ") == as_variant
      expect found(`author="Twain, Mark"`).map(id => "{id}").join(" ") == as_preferred
    }
  })
}

test "a whole name is followed in a subject and beside NEAR, but not in a title" with scenarios {
  with_library(() => {
    approve("Clemens, Samuel", "Twain, Mark")
    expect send("ann", `ADD 7 books title="Twain, Mark" subject="Twain, Mark -- Humor"`)
      == "OK added 7"
    expect found(`subject:"Clemens, Samuel"`) == [7]
    expect found(`humor NEAR/0 "Clemens, Samuel"`) == [7]
    expect found(`title:"Clemens, Samuel"`) == []
    expect found(`author:clemens`) == [2, 5]
  })
}

test "a narrowing follows cross-references, and an earlier set doesn't change" with scenarios {
  with_library(() => {
    expect found(`author="Twain, Mark"`) == [1, 3, 5]
    approve("Clemens, Samuel", "Twain, Mark")
    dialogue("""
      finder> NARROW 1 author="Clemens, Samuel"
      OK #2 3 records
      finder> SHOW 1 4
      OK none of 3
      """)
  })
}
