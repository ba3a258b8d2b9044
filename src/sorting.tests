import server/scenarios
import ./scenes { dialogue, members, run_all, with_books, with_library }

test "sorting makes a new set, whose order a narrowing keeps" with scenarios {
  with_library(() => dialogue("""
    ann> FORMAT brief
    OK brief
    ann> SELECT books maps
    OK 6 records
    ann> FIND NOT narwhal
    OK #1 6 records
    ann> SORT 1 author -year
    OK #2 6 records
    ann> SHOW 2
    * 2 Clemens, Samuel / The Adventures of Tom Sawyer / 1876
    * 6 Éon, Louis / The Mississippi Delta / 1851
    * 4 Melville, Herman / Moby-Dick; or, The White Whale / 1851
    * 3 Twain, Mark / Adventures of Huckleberry Finn / 1884
    * 1 Twain, Mark / Life on the Mississippi / 1883
    * 5 TWAIN, MARK. / The Gilded Age / -
    OK 1-6 of 6
    ann> SORT 2 year
    OK #3 6 records
    ann> NARROW 3 year:1851 OR gilded
    OK #4 3 records
    ann> SHOW 4
    * 6 Éon, Louis / The Mississippi Delta / 1851
    * 4 Melville, Herman / Moby-Dick; or, The White Whale / 1851
    * 5 TWAIN, MARK. / The Gilded Age / -
    OK 1-3 of 3
    ann> SHOW 1 1 1
    * 1 Twain, Mark / Life on the Mississippi / 1883
    OK 1-1 of 6
    ann> SORT 1 height
    ERR syntax expected a field's name, with - before it to reverse the order
    """))
}

test "a record is sorted by its first field of the kind, or comes last" with scenarios {
  books = [
    `1 books publisher="Harper & Brothers" note=Signed`,
    `2 books publisher="Chatto and Windus" publisher="HARPER, BROTHERS"`,
    "3 books note=Foxed",
  ]

  with_books(books, () => {
    run_all(["FIND NOT narwhal"])
    expect members("SORT 1 note") == [3, 1, 2]
    expect members("SORT 1 -publisher") == [1, 2, 3]
  })
}
