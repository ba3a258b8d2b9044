import server/scenarios { power_loss, start }
import ./scenes { approve, dialogue, listed, members, send, sign_in, with_books }

with scenarios

const books = """
  1 books author="Gorʹkiĭ, Maksim" title="Matʹ"
  2 books author="Gor'kii, Maksim" title="Mother"
  3 books author="Peshkov, Alekseĭ" title="Letters"
  4 books title="The Qurʼan in Hawaiʻi"
  5 books title="Reading the Qur'an"
  6 books author="O’Brien, Flann" title="L'histoire d'amour"
  7 books author="OBrien, Flann" title="Notes"
  8 books author="O'Nolan, Brian" title="Columns"
  """

test "a typed apostrophe finds a romanization mark, and still ends a word" {
  with_books(books.lines(), () => {
    for word in ["qur'an", "qur’an", "qur‘an"] { expect members("FIND {word}") == [4, 5] }
    expect members("FIND quran") == [4]
    expect members(`FIND "qur an"`) == [5]
    expect members("FIND hawai'i") == [4]
    expect members("FIND gor'kii") == [1, 2]
    expect members("FIND title:qur'an NEAR/1 hawai'i") == [4]
    expect members("NARROW 1 NOT hawai'i") == [5]
    expect members("FIND amour") == [6]
    expect members(`FIND "histoire d'amour"`) == [6]
  })
}

test "a phrase keeps all its apostrophes or none, but each side of a NEAR is read on its own" {
  with_books(books.lines(), () => {
    expect send("ann", `ADD 9 books title="L'islam et le Qurʼan"`) == "OK added 9"
    expect members(`FIND "l'islam et le qur'an"`) == []
    expect members("FIND l'islam qur'an") == [9]
    expect members("FIND l'islam NEAR/2 qur'an") == [9]
  })
}

test "an explanation says which reading let a record in" {
  with_books(books.lines(), () => dialogue("""
    ann> FIND Qur’an
    OK #1 2 records
    ann> SETS
    * #1 2 records found in books by "qur'an"
    OK 1 set
    ann> EXPLAIN 1 4
    * #1 found in books by "qur'an"
    * #1: "qur'an" matches title="The Qurʼan in Hawaiʻi" with apostrophes left out
    OK record 4 in #1
    ann> EXPLAIN 1 5
    * #1 found in books by "qur'an"
    * #1: "qur'an" matches title="Reading the Qur'an"
    OK record 5 in #1
    """))
}

test "a second reading that's an approved form stands for its name, except in a heading" {
  with_books(books.lines(), () => {
    approve("Peshkov, Alekseĭ", "Gorʹkiĭ, Maksim")
    expect members(`FIND author:"Gor'kii, Maksim"`) == [1, 2, 3]
    expect send("ann", "EXPLAIN 1 3").lines()[1]
      == `* #1: author:"gor'kii maksim" matches author="Peshkov, Alekseĭ" through a cross-reference`
    expect members(`FIND author:"Peshkov, Aleksei"`) == [1, 3]
    expect members(`FIND author="Gor'kii, Maksim"`) == [2]
  })
}

test "a name is read as its approver wrote it, and no further" {
  with_books(books.lines(), () => {
    approve("O Brien, Flann", "Peshkov, Alekseĭ")
    expect members(`FIND author:"O'Brien, Flann"`) == [3, 6]

    // The second reading of this variant is another name's form.
    approve("Gor'kii, Maksim", "Peshkov, Alekseĭ")
    approve("O'Nolan, Brian", "Gorʹkiĭ, Maksim")
    expect members(`FIND author:"O'Brien, Flann"`) == [1, 2, 3, 6]
    expect members(`FIND author:"Gor'kii, Maksim"`) == [1, 2, 3, 6]
  })
}

test "an explanation doesn't give a second reading that wasn't sought" {
  with_books(books.lines(), () => {
    approve("O Brien, Flann", "Myles")
    expect send("ann", `ADD 9 books author="OBrien, Flann" author=Myles`) == "OK added 9"
    expect members(`FIND author:"O'Brien, Flann"`) == [6, 9]
    expect send("ann", "EXPLAIN 1 9").contains(`matches author="Myles" through a cross-reference`)
  })
}

test "every form of a name finds both readings of them all, and a saved set stays as it was" {
  with_books(books.lines(), () => {
    expect members(`FIND author:"O'Brien, Flann"`) == [6, 7]
    expect send("ann", "SAVE 1 flann") == "OK saved flann"
    approve("O'Brien, Flann", "O'Nolan, Brian")
    for name in ["O'Brien, Flann", "o brien flann", "O'Nolan, Brian"] {
      expect members("FIND author:\"{name}\"") == [6, 7, 8]
    }

    expect members(`FIND author="O'Nolan, Brian"`) == [6, 8]

    power_loss()
    start([])
    sign_in("later", "ann")
    expect send("later", "RECALL flann") == "OK #1 2 records"
    expect listed("later", "1") == [6, 7]
    expect send("later", "EXPLAIN 1 7").lines()[1]
      == `* #1: author:"o'brien flann" matches author="OBrien, Flann" with apostrophes left out`
  })
}
