import server/scenarios
import ./scenes { approve, dialogue, with_books, with_library }

test "the selected collections' headings are browsed in either direction" with scenarios {
  with_library(() => dialogue("""
    ann> SELECT books maps
    OK 6 records
    ann> BROWSE author
    * 2 "Clemens, Samuel"
    * 1 "Éon, Louis"
    * 1 "Melville, Herman"
    * 3 "Twain, Mark"
    * 1 "Warner, Charles"
    OK 5 headings
    ann> SELECT books
    OK 5 records
    ann> BROWSE author "clemens, samuel" 2
    * 2 "Clemens, Samuel"
    * 1 "Melville, Herman"
    OK 2 headings
    ann> BROWSE author AFTER "Melville, Herman" 1
    * 3 "Twain, Mark"
    OK 1 heading
    ann> BROWSE author BEFORE w 2
    * 1 "Melville, Herman"
    * 3 "Twain, Mark"
    OK 2 headings
    ann> WITHDRAW 4
    OK withdrew 4
    ann> BROWSE subject m
    * 1 "Mississippi"
    * 2 "Mississippi River"
    OK 2 headings
    ann> BROWSE title zz
    OK 0 headings
    ann> BROWSE note
    ERR syntax expected a field that has headings
    """))
}

test "a variant points to its preferred form, unless it would find nothing" with scenarios {
  with_library(() => {
    approve("Clemens, Samuel", "Twain, Mark")
    approve("Snodgrass", "Twain, Mark")
    approve("Melville, Herman", "Melville, H.")
    approve("Boz", "Dickens, Charles")
    dialogue("""
      ann> PROPOSE Dudley "Warner, Charles"
      OK proposed "Dudley" see "Warner, Charles"
      ann> SELECT books
      OK 5 records
      ann> BROWSE author
      * 4 "Clemens, Samuel" see "Twain, Mark"
      * 1 "Melville, H."
      * 1 "Melville, Herman" see "Melville, H."
      * 4 "Snodgrass" see "Twain, Mark"
      * 4 "Twain, Mark"
      * 1 "Warner, Charles"
      OK 6 headings
      """)
  })
}

test "a heading is spelled as its first record has it" with scenarios {
  books = [
    `1 books publisher="Harper & Brothers" note=Signed`,
    `2 books publisher="Chatto and Windus" publisher="HARPER, BROTHERS"`,
    "3 books note=Foxed",
  ]

  with_books(books, () => dialogue("""
    ann> BROWSE publisher
    * 1 "Chatto and Windus"
    * 2 "Harper & Brothers"
    OK 2 headings
    """))
}
