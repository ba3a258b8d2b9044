// Helpers for the tests that run the real main on a simulated network, disk and clock.
import server/scenarios { write_bytes }
import ./main

pub fn with_server(scene: fn()) {
  catalogers = "CATALOGERS=ann:secret-token-of-ann,bo:secret-token-of-bo"
  scenarios.run(
    main.main,
    settings: [catalogers, "--approver", "ann", "--listen", "127.0.0.1:8090"],
    scene,
  )
}

// Starts a server that has these records, each written as ADD takes it, with ann signed in.
pub fn with_records(records: [Str], scene: fn()) {
  with_server(() => {
    sign_in("ann")
    for record in records { run_all(["ADD {record}"]) }
    scene()
  })
}

// The same, once ann has selected the collection `books`, which all the records have to be in.
pub fn with_books(books: [Str], scene: fn()) {
  with_records(books, () => {
    expect send("ann", "SELECT books") == "OK {books.size.with_noun("record", "records")}"
    scene()
  })
}

// ## Catalogs that several modules' tests use

const library = """
  1 books author="Twain, Mark" title="Life on the Mississippi" subject="Mississippi River" year=1883
  2 books author="Clemens, Samuel" title="The Adventures of Tom Sawyer" subject=Mississippi year=1876
  3 books author="Twain, Mark" title="Adventures of Huckleberry Finn" subject="Mississippi River" year=1884
  4 books author="Melville, Herman" title="Moby-Dick; or, The White Whale" subject=Whaling year=1851
  5 books author="TWAIN, MARK." author="Clemens, Samuel" author="Warner, Charles" title="The Gilded Age"
  6 maps author="Éon, Louis" title="The Mississippi Delta" year=1851
  """

// No collection is selected.
pub fn with_library(scene: fn()) { with_records(library.lines(), scene) }

const dated_books = """
  1 books author="Twain, Mark, 1835-1910" title="The Adventures of Tom Sawyer" year=1876
  2 books author="Clemens, Samuel Langhorne, 1835-1910" title="A Tramp Abroad" year=1880
  3 books author="Snodgrass, Quintus Curtius" title="Adventure" title="Stories of the river" year=1861 year=1946
  4 books author="Twain, Markus" title="Misadventures of M*A*S*H" year=1983
  5 books author="Saki" title="Adventurous stories" year=1904
  6 books author="Munro, H. H." title="The Qurʼanic world"
  7 books author="Šakić, Ana" title="Reading the Qur'an" year=1883
  """

// The authors' names have cross-references.
pub fn with_dated_books(scene: fn()) {
  with_books(dated_books.lines(), () => {
    approve("Clemens, Samuel Langhorne, 1835-1910", "Twain, Mark, 1835-1910")
    approve("Snodgrass, Quintus Curtius", "Twain, Mark, 1835-1910")
    approve("Munro, H. H.", "Saki")
    scene()
  })
}

const duplicates = """
  1 books author="Twain, Mark" title="Roughing It" year=1872
  2 books author="Twain, M." title="Roughing it" year=1872
  3 gifts author="Twain, Mark" title="Ruffing It" year=1872
  4 books author="Saki" title="Reginald" year=1940
  5 books author="Saki" title="Reginold"
  """

// These are two books under five numbers, one of them withdrawn, and ann is ready to search.
pub fn with_duplicates(scene: fn()) {
  with_records(duplicates.lines(), () => {
    run_all(["WITHDRAW 5", "FORMAT brief", "SELECT books"])
    scene()
  })
}

// ## Sending commands

// Sends commands that must be accepted.
pub fn run_all(commands: [Str], client: Str = "ann") {
  for command in commands { expect send(client, command).starts_with("OK") }
}

pub fn approve(variant: Str, preferred: Str) {
  reference = "\"{variant}\" \"{preferred}\""
  run_all(["PROPOSE {reference}", "APPROVE {reference}"])
}

// Sends a command that must make a set, of `size` records if that's given. Returns its number.
pub fn make_set(client: Str, command: Str, size: Int? = none) -> Text {
  reply = send(client, command)
  ["OK", number, ..] = reply.words().list() else panic("{command} gave {reply}")
  if size is some(count) {
    expect reply == "OK {number} {count.with_noun("record", "records")}"
  }

  number
}

// Makes a set, and returns its members.
pub fn members(command: Str, client: Str = "ann") -> List<Int> {
  listed(client, make_set(client, command))
}

// Searches all of the library as the client "finder", which leaves ann's session as it is.
pub fn found(query: Str) -> List<Int> {
  run_all(["SELECT books maps"], "finder")
  members("FIND {query}", "finder")
}

// Returns the numbers of the first hundred records in a set.
pub fn listed(client: Str, set_number: Str) -> List<Int> {
  expect send(client, "FORMAT brief") == "OK brief"
  page = send(client, "SHOW {set_number} 1 100")
  expect not page.starts_with("ERR")
  page.lines().filter_map(line => (try line.strip_prefix("* ")).cut(' ').0.to_int())
}

// Signs a connection in, as the cataloger that it's named after unless `name` is given.
pub fn sign_in(client: Str, name: Str? = none) {
  cataloger = name else client
  expect send(client, "LOGIN secret-token-of-{cataloger}") == "OK hello {cataloger}"
}

// Sends a line on the named connection, which stays open. Returns the reply, which is empty if
// there wasn't one.
pub fn send(client: Str, line: Str) -> Text {
  write_bytes(client, "{line}\n", 10s).bytes().utf8_lossy().trim_end()
}

// Sends each line of the form "client> command", and expects the lines between them as the replies.
pub fn dialogue(transcript: Str) {
  var heard = List<Text>()
  for line in transcript.lines() {
    (client, some(command)) = line.cut_text("> ") else continue
    if not client.has(' ') { heard.push("{line}\n{send(client, command)}") }
  }

  expect heard.join("\n") == transcript
}
