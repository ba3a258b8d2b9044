#!/usr/bin/env python3
"""Checks the built server, for what a simulation can't show: real sockets, large inputs and speed.

Each check has a server and a data folder of its own, so it depends on no other check.
The test runner sets PROGRAM and PORT. Set RECORDS and NAMES to time a larger catalog.
"""
import itertools
import os
import random
import shutil
import socket
import subprocess
import tempfile
import time
import timeit
from concurrent.futures import ThreadPoolExecutor

PORT = int(os.environ["PORT"])
RECORDS = int(os.environ.get("RECORDS", 20_000))
NAMES = int(os.environ.get("NAMES", 4_000))
TOKEN = "secret-token-of-ann"
OTHER_TOKEN = "secret-token-of-bo"
MAX_LINE = 100_000
MAX_SETS = 10_000
MAX_MEMBERS = 10_000_000
MAX_SAVED = 1_000
MAX_SAVED_MEMBERS = 20_000_000


class Server:
    """Runs the program on a data folder for the length of a `with`, and expects a clean stop."""

    def __init__(self, folder):
        self.folder = folder

    def __enter__(self):
        self.start()
        return self

    def __exit__(self, failure, *_):
        try:
            if not failure:
                self.process.terminate()
                assert self.process.wait(20) == 0, "the server didn't stop cleanly"
        finally:
            self.kill()

    def start(self):
        began = time.monotonic()
        options = ["--listen", f"127.0.0.1:{PORT}", "--data", self.folder, "--approver", "ann"]
        self.process = subprocess.Popen(
            [os.environ["PROGRAM"], *options],
            env={**os.environ, "CATALOGERS": f"ann:{TOKEN},bo:{OTHER_TOKEN}"},
            stdout=subprocess.PIPE,
        )
        assert self.process.stdout.readline().startswith(b"listening on"), "the server didn't start"
        print(f"{time.monotonic() - began:7.3f} s  startup")

    def kill(self):
        self.process.kill()
        self.process.wait()

    def kill_and_restart(self):
        self.kill()
        self.start()


class Client:
    """A session that has signed in as ann, and then sent `commands`."""

    def __init__(self, *commands):
        self.socket = socket.create_connection(("127.0.0.1", PORT), timeout=120)
        self.replies = self.socket.makefile("r", encoding="utf-8")
        self.ask_all(f"LOGIN {TOKEN}", "FORMAT tagged", *commands)

    def ask(self, command, expected="OK"):
        """Returns the reply's lines, the last of which has to begin with `expected`."""
        self.socket.sendall(command.encode() + b"\n")
        lines = [self.replies.readline()]
        while lines[-1].startswith("* "):
            lines.append(self.replies.readline())
        assert lines[-1].startswith(expected), f"{command[:70]} gave {lines[-1][:200]!r}"
        return lines

    def ask_all(self, *commands):
        for command in commands:
            self.ask(command)

    def make_set(self, command, size=None):
        """Returns the new set's number. It has to have `size` records, if that's given."""
        _, number, count, _ = self.ask(command)[-1].split()
        assert size in (None, int(count)), f"{command[:70]} gave {count} records"
        return number

    def approve(self, variant, preferred):
        self.ask_all(*(f'{verb} "{variant}" "{preferred}"' for verb in ("PROPOSE", "APPROVE")))

    def seconds(self, command, tries=3):
        """Returns the shortest time that the command took. Each try may use up a set's number."""
        return min(timeit.repeat(lambda: self.ask(command), number=1, repeat=tries))

    def timed(self, command, expected="OK"):
        began = time.monotonic()
        lines = self.ask(command, expected)
        print(f"{time.monotonic() - began:7.3f} s  {command[:50]} -> {lines[-1][:50].strip()}")
        return lines


def in_parallel(send, numbers):
    """Calls `send(client, number)` for each number, from many clients, which share disk writes."""

    def send_share(first):
        client = Client()
        for number in numbers[first::16]:
            send(client, number)

    with ThreadPoolExecutor(16) as pool:
        list(pool.map(send_share, range(16)))


def add_book(client, number):
    """Every title begins with "The", and there are 1,000 authors, from Writer0 to Writer999."""
    rng = random.Random(number)
    words = " ".join(f"w{int(50_000 ** rng.random())}" for _ in range(6))
    client.ask(
        f'ADD {number} books author="Writer{number % 1000}, Émile" title="The {words}" '
        f'subject="Topic {number % 500}" year={1500 + number % 499}'
    )


def approve_s_name(client, number):
    """Half of these forms are variants of writer3, and the others each have a name of their own."""
    client.approve(f"s{number}x", "writer3" if number % 2 else f"real{number}")


CHECKS = []


def on_empty_catalog(check):
    CHECKS.append((check, False))


def on_books(check):
    """The check starts with the records 1 to RECORDS of `add_book`, in the collection `books`."""
    CHECKS.append((check, True))


@on_books
def check_large_catalog(server):
    client = Client("SELECT books")
    client.approve("Writer1, Émile", "Writer2, Émile")
    client.timed('FIND author="writer1 emile"', f"OK #1 {RECORDS // 500} records")
    client.timed("FIND the", f"OK #2 {RECORDS} records")
    client.timed("NARROW 2 NOT author:writer1", f"OK #3 {RECORDS - RECORDS // 1000} records")
    client.timed("COMBINE 2 NOT 3", f"OK #4 {RECORDS // 1000} records")
    client.timed("SORT 2 author -title", f"OK #5 {RECORDS} records")
    client.timed('FIND title:"the w1" NEAR/2 w2')
    client.timed("BROWSE title the 100", "OK 100 headings")
    client.timed("BROWSE year 1500 100", "OK 100 headings")
    client.timed("EXPLAIN 5 1")
    strangers = " OR ".join(f"writer{number}" for number in range(1000, 4000))
    client.timed(f"NARROW 2 {strangers}", "OK #7 0 records")
    client.timed("SAVE 5 everything")
    last_page = client.timed(f"SHOW 5 {RECORDS - 99} 100")

    server.kill_and_restart()
    assert Client("RECALL everything").ask(f"SHOW 2 {RECORDS - 99} 100") == last_page


@on_empty_catalog
def check_largest_inputs(_server):
    client = Client()
    field = 'title="' + "a " * 1999 + 'b"'
    for number in range(1, 101):
        client.ask(f"ADD {number} large " + " ".join([field] * 23) + f' note="{"x" * 4_000}"')
    client.ask("SELECT large")
    client.timed(f"FIND {field}", "OK #1 100 records")
    assert len(client.timed("SHOW 1 1 100")[0]) > 96_000
    client.timed("BROWSE title a 100", "OK 1 heading")
    client.timed("FIND " + "x" * (MAX_LINE - 5), "OK #2 0 records")
    client.timed("FIND b" + " OR b" * (MAX_LINE // 5 - 2), "OK #3 100 records")
    client.timed("FIND a NEAR/0 b", "OK #4 100 records")
    client.timed('FIND "' + "a " * 1000 + 'b"', "OK #5 100 records")
    client.timed("FIND " + "a'" * (MAX_LINE // 2 - 3) + "b", "OK #6 0 records")
    side = "a’" * (MAX_LINE // 9)
    client.timed(f"FIND b OR {side} NEAR/9 {side}", "OK #7 100 records")
    client.timed("EXPLAIN 7 1")
    client.timed("FIND " + "x" * (MAX_LINE - 6) + "*", "OK #8 0 records")
    client.timed("FIND b*" + " OR b*" * (MAX_LINE // 6 - 2), "OK #9 100 records")
    client.timed("FIND a* NEAR/0 b*", "OK #10 100 records")
    client.timed('FIND "' + "a* " * 1000 + 'b*"', "OK #11 100 records")
    client.timed("FIND " + "é'a*," * (MAX_LINE // 6 - 1), "OK #12 0 records")
    client.timed('FIND "b' + "*" * (MAX_LINE - 8) + '"', "OK #13 100 records")
    client.timed("FIND" + " year:0000-" * (MAX_LINE // 11), "OK #14 0 records")
    client.timed("BROWSE title BEFORE " + "x" * (MAX_LINE - 20), "OK 1 heading")
    client.timed("FIND " + "(" * (MAX_LINE - 5), "ERR limit")
    client.timed("FIND " + "x" * (MAX_LINE - 4), "ERR limit")

    # This ligature is 18 characters once it's normalized, which makes too long a heading to index.
    client.timed(f'REPLACE 1 large title="{"ﷺ" * 1333}"', "ERR limit once spelled")
    client.timed(f'PROPOSE {"ﷺ" * 166} {"ﷺ" * 165}', "ERR syntax")
    client.approve("x" * 500, "y" * 500)


@on_empty_catalog
def check_cost_of_terms(_server):
    """Most of a search's work is reading the records, which more terms mustn't multiply."""
    client = Client()
    for number in range(1, 21):
        client.ask(f"ADD {number} russian" + f' title="{"Достопримечательности " * 90}"' * 10)
    client.ask("SELECT russian")
    client.ask("FIND NOT narwhal", "OK #1 20 records")

    # NOT keeps the index from ruling the records out, so every term has to be tried on each.
    for command in ("FIND", "NARROW 1"):
        for term in (
            *("x{}", 'title:"x{} y"', "title=x{}", "x{} NEAR/2 y", "x'{} NEAR/2 y'z"),
            *("x{}*", "title=x{}*", "x'{}* NEAR/2 y'z"),
        ):
            terms = [term.format(number) for number in range(100)]
            one = client.seconds(f"{command} NOT {terms[0]}")
            for query in (f"NOT ({' OR '.join(terms)})", "NOT " + " NOT ".join(terms)):
                ratio = client.seconds(f"{command} {query}") / one
                assert ratio < 25, f"{command} {query[:30]}… took {ratio:.0f} times one term's time"


@on_books
def check_stems_and_spans(_server):
    in_parallel(approve_s_name, range(NAMES))
    client = Client("SELECT books")
    client.approve("szz", "Writer4, Émile")  # This is the last form that s* comes to.
    client.timed("FIND s*", f"OK #1 {RECORDS // 500} records")
    client.timed('FIND author="s*"', f"OK #2 {RECORDS // 1000} records")
    client.timed("FIND s* NEAR/0 e*", f"OK #3 {RECORDS // 1000} records")
    client.timed("FIND s* NEAR/9 s*", "OK #4 0 records")
    client.timed("FIND title:w*", f"OK #5 {RECORDS} records")
    client.timed("FIND year:0000-", f"OK #6 {RECORDS} records")
    client.timed("NARROW 6 s*", f"OK #7 {RECORDS // 500} records")
    client.timed("EXPLAIN 7 4")

    def time_to_find(query):
        # Each has a session of its own, so that it isn't slowed or refused for the others' sets.
        return Client("SELECT books").seconds(f"FIND {query}", tries=5)

    # What few records have is found without reading them all, even if another field has it often.
    reading_all = time_to_find("NOT narwhal")
    for query in ("writer999*", 'author="writer999*"', "author:the*", "year:-1500"):
        assert time_to_find(query) < reading_all / 4, f"{query} seems to read every record"

    # Nor is each record tried against each of the forms that a stem leads to.
    for query in ("NOT s*", 'NOT author="s*"', "NOT s* NEAR/1 the"):
        ratio = time_to_find(query) / reading_all
        assert ratio < 40, f"{query} took {ratio:.0f} times one word's time"


@on_books
def check_longest_session(_server):
    client = Client("SELECT books", "FIND author:writer7")
    for last in range(1, MAX_SETS):
        client.ask(f"COMBINE {last} AND 1")
    client.ask("FIND the", "ERR limit")
    assert len(client.timed(f"EXPLAIN {MAX_SETS} 7")) == MAX_SETS + 2
    client.timed("SETS", f"OK {MAX_SETS} sets")
    client.timed(f"SAVE {MAX_SETS} longest")
    Client().timed("RECALL longest", f"OK #{MAX_SETS} {RECORDS // 1000} records")


@on_empty_catalog
def check_list_kept_for_years(_server):
    client = Client()
    for year in range(2000, 2201):
        client.ask(f"ADD {year} weekly title=Whales year={year}")
    Client("SELECT weekly", "FIND year:2000", "SAVE 1 seen")
    for year in range(2001, 2201):
        client = Client("SELECT weekly")
        seen, found = client.make_set("RECALL seen"), client.make_set(f"FIND year:-{year}")
        new = client.make_set(f"COMBINE {found} NOT {seen}")
        client.ask(f"SAVE {new} new")

        client = Client()
        seen, new = client.make_set("RECALL seen"), client.make_set("RECALL new")
        both = client.make_set(f"COMBINE {seen} OR {new}")
        client.ask_all("FORGET seen", "FORGET new", f"SAVE {both} seen")

    client = Client()
    client.timed("RECALL seen", "OK #601 201 records")
    client.timed("EXPLAIN 601 2000")
    client.ask("FORGET seen")


@on_books
def check_quota_of_a_session(_server):
    client = Client("SELECT books", "FIND the")
    for _ in range(MAX_MEMBERS // RECORDS - 1):
        client.ask("COMBINE 1 OR 1")
    client.ask("COMBINE 1 OR 1", "ERR limit")
    client.ask("DROP 2")
    client.ask("COMBINE 1 OR 1")


@on_empty_catalog
def check_quota_for_saved_steps(_server):
    # The steps that made a set are saved with it, and these take some 5 MB.
    client = Client("ADD 1 books title=Whales", "SELECT books", "FIND narwhal" + " b" * 20_000)
    replies = [client.ask(f"SAVE 1 wordy-{number}", "")[0] for number in range(40)]
    accepted = sum(reply.startswith("OK") for reply in replies)
    assert 10 <= accepted < 40, f"{accepted} of 40 wordy sets were saved"
    assert all(reply.startswith("ERR limit") for reply in replies[accepted:])
    for number in range(accepted):
        client.ask(f"FORGET wordy-{number}")
    client.ask("SAVE 1 wordy-again")


@on_books
def check_quotas_for_saved_sets(_server):
    client = Client("SELECT books", "FIND the", "SAVE 1 all", "FIND narwhal")
    for number in range(MAX_SAVED - 1):
        client.ask(f"SAVE 2 empty-{number}")
    client.ask("SAVE 2 another", "ERR limit")
    client.timed("SAVED", f"OK {MAX_SAVED} sets")

    # Another cataloger still has all of their own quotas, so a refusal tells them nothing.
    other = Client(f"LOGIN {OTHER_TOKEN}", "SELECT books", "FIND the")
    for number in range(MAX_SAVED_MEMBERS // RECORDS - 1):
        other.ask(f"SAVE 1 all-{number}")
    other.ask_all(f'ADD {RECORDS + 1} books title="The last straw"', "FIND the")
    other.ask("SAVE 2 too-many", "ERR limit")
    other.timed("SAVE 1 just-enough")


@on_empty_catalog
def check_memory_of_a_query(_server):
    """A query that needs too much is refused, and its session goes on."""
    client = Client("ADD 1 books title=Whales", "SELECT books", "FIND whales")
    for number in range(99):
        client.approve(f"alias{number}", "voltaire")

    # Each of these terms stands for 10,000 pairs of name forms.
    client.timed("FIND" + " voltaire NEAR/1 voltaire" * 3000, "ERR limit that takes too much")
    client.ask("SHOW 1")


@on_books
def check_longest_chain_of_merges(_server):
    client = Client("SELECT books", "FIND the")
    unmerged = {command: client.seconds(command) for command in ("NARROW 1 the", "SORT 1 author")}
    for number in range(1, RECORDS):
        client.ask(f"MERGE {number} {number + 1}")
    client.ask(f"MERGE {RECORDS} 1", "ERR conflict")
    client.timed("GET 1", f"OK record {RECORDS} replaces 1")
    client.make_set("FIND the", size=1)
    narrowed = client.make_set(f"NARROW 1 writer{RECORDS % 1000}", size=RECORDS)
    client.timed(f"SHOW {narrowed} 1 100")
    client.timed(f"EXPLAIN {narrowed} 1")

    # The chain isn't walked again for each member.
    for command, before in unmerged.items():
        ratio = client.seconds(command) / before
        assert ratio < 25, f"{command} took {ratio:.0f} times as long once its members were merged"


def add_author(client, number):
    name = f"Author{number}, Emile"
    client.ask(f'ADD {1 + number} c{number % 60} author="{name}" subject=Zoology')
    client.approve(f"Pen{number}, E.", name)


@on_empty_catalog
def check_browsing_past_names(_server):
    """Name forms that have no records are passed over, at a cost that no collection multiplies."""
    in_parallel(add_author, range(NAMES))
    in_parallel(approve_s_name, range(NAMES))
    client = Client()
    for number in range(40):
        client.ask(f'ADD {NAMES + 1 + number} z{number} author="Zola, Emile"')
    many, small = (" ".join(f"{c}{n}" for n in range(count)) for c, count in (("c", 60), ("z", 40)))

    client.ask(f"SELECT {many}")
    reading_all = client.seconds("FIND NOT narwhal")

    def browse(collections, arguments):
        client.ask(f"SELECT {collections}")
        command = f"BROWSE {arguments}"
        ratio = client.seconds(command) / reading_all
        assert ratio < 40, f"{command} took {ratio:.0f} times as long as reading every record"
        return client.ask(command)

    assert browse(many, "subject") == [f'* {NAMES} "Zoology"\n', "OK 1 heading\n"]
    assert browse(many, "subject BEFORE zoology") == ["OK 0 headings\n"]
    assert browse(small, "author") == ['* 40 "Zola, Emile"\n', "OK 1 heading\n"]

    # Half the forms that begin with s are of one name, which has a record the second time round.
    for fields in ("title=Nameless", "author=writer3 subject=writer3"):
        client.ask(f"REPLACE 1 c0 {fields}")
        for collections, field, place in itertools.product(
            (many, small, f"{small} c0", f"{many} {small}"),
            ("author", "subject", "title"),
            ("a", "AFTER pen", "s", "BEFORE pen2", "BEFORE zz"),
        ):
            browse(collections, f"{field} {place} 100")


def main():
    with tempfile.TemporaryDirectory(dir=".") as books:
        with Server(books):
            began = time.monotonic()
            in_parallel(add_book, range(1, RECORDS + 1))
            print(f"{time.monotonic() - began:7.3f} s  adding {RECORDS} records")

        for check, needs_books in CHECKS:
            print(f"\n{check.__name__}")
            with tempfile.TemporaryDirectory(dir=".") as folder:
                if needs_books:
                    shutil.copytree(books, folder, dirs_exist_ok=True)
                with Server(folder) as server:
                    check(server)
                    server.kill_and_restart()  # Whatever the check stored has to open again.


main()
