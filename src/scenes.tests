// Helpers for the tests that run the real main on a simulated network, disk and clock.
import server/scenarios { write_bytes }
import ./main

pub fn with_server(scene: fn()) {
  catalogers = "CATALOGERS=ann:secret-token-of-ann,bo:secret-token-of-bo"
  scenarios.run(
    main.main,
    settings: [catalogers, "--approver", "ann", "--listen", "127.0.0.1:8090"],
    scene,
  )
}

const library = """
  1 books author="Twain, Mark" title="Life on the Mississippi" subject="Mississippi River" year=1883
  2 books author="Clemens, Samuel" title="The Adventures of Tom Sawyer" subject=Mississippi year=1876
  3 books author="Twain, Mark" title="Adventures of Huckleberry Finn" subject="Mississippi River" year=1884
  4 books author="Melville, Herman" title="Moby-Dick; or, The White Whale" subject=Whaling year=1851
  5 books author="TWAIN, MARK." author="Clemens, Samuel" author="Warner, Charles" title="The Gilded Age"
  6 maps author="Éon, Louis" title="The Mississippi Delta" year=1851
  """

// Starts a server that has the records above, with ann signed in.
pub fn with_library(scene: fn()) {
  with_server(() => {
    sign_in("ann")
    for record in library.lines() { expect send("ann", "ADD {record}").starts_with("OK") }
    scene()
  })
}

const dated_books = """
  1 books author="Twain, Mark, 1835-1910" title="The Adventures of Tom Sawyer" year=1876
  2 books author="Clemens, Samuel Langhorne, 1835-1910" title="A Tramp Abroad" year=1880
  3 books author="Snodgrass, Quintus Curtius" title="Adventure" title="Stories of the river" year=1861 year=1946
  4 books author="Twain, Markus" title="Misadventures of M*A*S*H" year=1983
  5 books author="Saki" title="Adventurous stories" year=1904
  6 books author="Munro, H. H." title="The Qurʼanic world"
  7 books author="Šakić, Ana" title="Reading the Qur'an" year=1883
  """

// Starts a server that has those records and their authors' names, which ann has selected.
pub fn with_dated_books(scene: fn()) {
  with_server(() => {
    sign_in("ann")
    for book in dated_books.lines() { expect send("ann", "ADD {book}").starts_with("OK") }
    expect send("ann", "SELECT books") == "OK 7 records"
    approve("Clemens, Samuel Langhorne, 1835-1910", "Twain, Mark, 1835-1910")
    approve("Snodgrass, Quintus Curtius", "Twain, Mark, 1835-1910")
    approve("Munro, H. H.", "Saki")
    scene()
  })
}

const duplicates = """
  ADD 1 books author="Twain, Mark" title="Roughing It" year=1872
  ADD 2 books author="Twain, M." title="Roughing it" year=1872
  ADD 3 gifts author="Twain, Mark" title="Ruffing It" year=1872
  ADD 4 books author="Saki" title="Reginald" year=1940
  ADD 5 books author="Saki" title="Reginold"
  WITHDRAW 5
  """

// Starts a server that has two books under five numbers, with ann ready to search.
pub fn with_duplicates(scene: fn()) {
  with_server(() => {
    sign_in("ann")
    run_all(duplicates.lines() + ["FORMAT brief", "SELECT books"])
    scene()
  })
}

// Has ann send commands that must be accepted.
pub fn run_all(commands: [Str]) {
  for command in commands { expect send("ann", command).starts_with("OK") }
}

pub fn approve(variant: Str, preferred: Str) {
  for command in ["PROPOSE", "APPROVE"] {
    expect send("ann", "{command} \"{variant}\" \"{preferred}\"").starts_with("OK")
  }
}

// Searches the library's collections as the client "finder", and returns the records' numbers.
pub fn found(query: Str) -> List<Int> {
  expect send("finder", "SELECT books maps").starts_with("OK")
  ["OK", number, ..] = send("finder", "FIND {query}").words().list() else panic("{query} failed")
  listed("finder", number)
}

// Has ann make a set, and returns its members.
pub fn members(command: Str) -> List<Int> {
  ["OK", number, ..] = send("ann", command).words().list() else panic("{command} failed")
  listed("ann", number)
}

// Returns the numbers of the first hundred records in a set.
pub fn listed(client: Str, set_number: Str) -> List<Int> {
  expect send(client, "FORMAT brief") == "OK brief"
  page = send(client, "SHOW {set_number} 1 100")
  expect not page.starts_with("ERR")
  page.lines().filter_map(line => (try line.strip_prefix("* ")).cut(' ').0.to_int())
}

// Signs a connection in, as the cataloger that it's named after unless `name` is given.
pub fn sign_in(client: Str, name: Str? = none) {
  cataloger = name else client
  expect send(client, "LOGIN secret-token-of-{cataloger}") == "OK hello {cataloger}"
}

// Sends a line on the named connection, which stays open. Returns the reply, which is empty if
// there wasn't one.
pub fn send(client: Str, line: Str) -> Text {
  write_bytes(client, "{line}\n", 10s).bytes().utf8_lossy().trim_end()
}

// Sends each line of the form "client> command", and expects the lines between them as the replies.
pub fn dialogue(transcript: Str) {
  var heard = List<Text>()
  for line in transcript.lines() {
    (client, some(command)) = line.cut_text("> ") else continue
    if not client.has(' ') { heard.push("{line}\n{send(client, command)}") }
  }

  expect heard.join("\n") == transcript
}
