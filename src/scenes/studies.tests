// Regions, and the table and means of a study.
import tasks
import server/scenarios { power_loss, start, wait, write_bytes }
import ../main {
  add_text, begin_reading, log_in, look, read_text, row, send, send_on_new_connection, short_sweep,
  Step, two, with_server, words,
}

with scenarios

const hard_regions = "REGIONS g row i1 hard 3\n1 2 subject\n3 5 verb\n7 8 end"

test "a definition can be sent again, but not changed, even after a power failure" {
  with_server(() => {
    add_text(row)
    expect send("lab", hard_regions) == "OK 3"
    power_loss()
    start([])
    (from, to) = each(("hard", "easy"), ("3 5", "3 6"), ("i1", "i2"), ("verb", "noun"))
    changed = hard_regions.replace(from, to)
    expect send_on_new_connection(changed).starts_with("ERR exists")
    expect send("new", hard_regions) == "OK 3"
    expect send("new", changed.replace("REGIONS g", "REGIONS h")) == "OK 3"
  })
}

test "bad regions define nothing, and the connection stays in step" {
  with_server(() => {
    add_text(row)
    expect send("lab", "REGIONS h nothing i1 hard 1\n1 1 a").starts_with("ERR missing")
    lines = each(
      "1 3 a\n3 4 b",
      "3 4 a\n1 2 b",
      "1 2 a\n3 4 a",
      "1 2 a\n3 4 b\n5 6 a",
      "2 1 a",
      "0 1 a",
      "8 9 a",
      "x\n3 4 b",
    )
    expect send("lab", "REGIONS h row i1 hard {lines.lines().size}\n{lines}")
      == "ERR bad an argument is missing, extra, malformed or out of range"
    expect send("lab", "TABLE h") == "ERR missing no text has been put in that study"
    expect send("lab", "REGIONS h row i1 hard 1\n8 8 a") == "OK 1"
  })
}

test "a bad first line of REGIONS is refused at once, and the next is taken for a request" {
  with_server(() => {
    add_text(row)
    expect send("lab", "REGIONS g row i1 hard 0").starts_with("ERR bad")
    reply = write_bytes("lab", "1 2 a\n", 1s)
    expect reply.bytes() == "ERR unknown there's no such command\n"
    expect reply.is_closed()
  })
}

test "when two clients define a text differently at once, only one succeeds" {
  with_server(() => {
    add_text(row)
    for name in ["hard", "easy"] { log_in(name) }
    replies = simulate(only: [], () => {
      tasks.map(["hard", "easy"], name => send(name, hard_regions.replace("hard", name)))
    })

    expect replies.count(reply => reply == "OK 3") == 1
    expect replies.count(reply => reply.starts_with("ERR exists")) == 1
  })
}

const blink = look(". .", 100)

fn read_row(session: Str, steps: [Step]) { expect read_text(session, steps).starts_with("OK 1") }

const study_table = """
  ann 1 i1 hard usable subject fixated 400 400 clear 0 600 1
  ann 1 i1 hard usable verb fixated 400 800 clear 1 800 2
  ann 1 i1 hard usable end fixated 200 600 clear 1 400 1
  bob 1 i1 hard usable subject fixated 400 400 clear 0 400 0
  bob 1 i1 hard usable verb skipped - - - - 200 1
  bob 1 i1 hard usable end unreached - - - - 0 0
  cy 1 i1 hard usable subject doubtful 400 400 doubtful 0 400 0
  cy 1 i1 hard usable verb unknown - - - - 200 1
  cy 1 i1 hard usable end unreached - - - - 0 0
  di 1 i1 hard usable subject fixated 200 200 clear 0 600 1
  di 1 i1 hard usable verb fixated 200 600 doubtful 1 200 0
  di 1 i1 hard usable end fixated 200 200 clear 0 200 0
  ed 1 i1 easy usable verb fixated 400 400 clear 0 400 0
  fay 1 i1 hard usable subject fixated 200 200 clear 0 200 0
  fay 1 i1 hard usable verb fixated 200 400 clear 0 400 1
  fay 1 i1 hard usable end unreached - - - - 0 0
  gus 1 i1 hard lost subject fixated 200 200 clear 0 200 0
  gus 1 i1 hard lost verb fixated 200 200 clear 0 200 0
  gus 1 i1 hard lost end doubtful 200 200 doubtful 0 200 0
  """

const study_means = """
  OK 4
  easy verb 1 0 400 1 400 0
  hard end 2 0 200 2 400 1
  hard subject 4 0 300 4 300 0
  hard verb 3 1 267 2 600 1
  """

fn table_of(count: Size) -> Text { "OK {count}\n{study_table.lines()[..count].join("\n")}" }

// Seven volunteers read for study g, whose table grows with each trial that ends.
fn run_study() {
  read_row("ann", words([1, 2, 3, 4, 2, 3, 6, 7, 4, 8]))
  expect send("lab", "TABLE g").starts_with("ERR missing")
  expect send("lab", "MEANS g").starts_with("ERR missing")
  expect send("lab", hard_regions) == "OK 3"
  expect send("lab", "TABLE g") == table_of(3)

  read_row("bob", words([1, 2, 6, 4]))
  read_row("cy", words([1, 2]) + [blink] + words([6, 4]))
  expect send("lab", "TABLE g") == table_of(9)
  read_row("di", words([1, 3, 2]) + [blink] + words([1, 6, 7]))

  add_text(two)
  expect send("lab", "REGIONS g two i1 easy 1\n2 3 verb") == "OK 1"
  expect send("lab", "MEANS g").lines()[1] == "easy verb 0 0 - 0 - 0"
  end = begin_reading("ed", short_sweep, two)
  expect send("lab", "TABLE g") == table_of(12)
  expect send("lab", "END ed {end}") == "OK 1 usable 100"
  expect send("lab", "TABLE g") == table_of(13)

  read_row("fay", words([1, 3]) + [look("350 600")] + words([4, 6]))
  read_row("gus", words([1, 3, 6, 7]) + [look(". .", 400)])
  expect send("lab", "TABLE g") == table_of(19)
}

test "a study has every volunteer's regions and their means, even after a power failure" {
  with_server(() => {
    run_study()
    expect send("lab", "MEANS g") == study_means
    power_loss()
    start([])
    expect send_on_new_connection("TABLE g") == table_of(19)
    expect send("new", "MEANS g") == study_means
  })
}

test "another study can divide the same text differently" {
  with_server(() => {
    run_study()
    other = each("h", "g2")
    expect send("lab", "REGIONS {other} row i9 all 1\n4 4 noun") == "OK 1"
    expect send("lab", "TABLE g") == table_of(19) and send("lab", "MEANS g") == study_means
    expect send("lab", "TABLE {other}")
      .starts_with("OK 6\nann 1 i9 all usable noun fixated 200 600 clear 1 400 1\n")
  })
}

test "a table goes by session and trial, and leaves out the trials on other texts" {
  with_server(() => {
    add_text(row)
    add_text(two)
    expect send("lab", "REGIONS g2 row i1 hard 1\n1 2 a") == "OK 1"
    expect send("lab", "TABLE g").starts_with("ERR missing")
    expect send("lab", "TABLE g2") == "OK 0"
    for session in ["bo", "al"] {
      expect send("lab", "OPEN {session} booth 250") == "OK"
      for number in 1..=10 {
        text = if number is 2 | 10 { "row" } else { "two" }
        expect send("lab", "BEGIN {session} {text} {number}000") == "OK {number}"
        expect send("lab", "END {session} {number}500") == "OK {number} lost 0"
      }
    }

    rows = ["al 2", "al 10", "bo 2", "bo 10"].map(id => "{id} i1 hard lost a unknown - - - - 0 0")
    expect send("lab", "TABLE g2") == "OK 4\n{rows.join("\n")}"
  })
}

test "means pool a condition's texts, are rounded only once, and go in byte order" {
  with_server(() => {
    add_text(row)
    add_text(two)
    expect send("lab", "REGIONS g row i1 c 3\n1 1 b\n2 2 a9\n3 3 a10") == "OK 3"
    expect send("lab", "REGIONS g two i2 c 2\n1 1 b\n2 2 Z") == "OK 2"
    for (session, text, end) in [("ann", row, "200.5"), ("bob", two, "202.4")] {
      _ = begin_reading(session, words([1]), text)
      expect send("lab", "END {session} {end}") == "OK 1 usable 100"
    }

    expect send("lab", "TABLE g").lines()[1]
      == "ann 1 i1 c usable b fixated 200.5 200.5 clear 0 200.5 0"
    expect send("lab", "MEANS g") == """
      OK 4
      c Z 0 0 - 0 - 0
      c a10 0 0 - 0 - 0
      c a9 0 0 - 0 - 0
      c b 2 0 201 2 201 0
      """
  })
}

// ## Failures and races

test "whatever fails, a confirmed definition is kept, and another is whole or absent" {
  with_server(() => {
    read_row("ann", words([1, 2, 3, 4, 2, 3, 6, 7, 4, 8]))
    reply = simulate(() => send("lab", hard_regions))
    found = send_on_new_connection("TABLE g")
    expect found == table_of(3) or (found.starts_with("ERR missing") and reply != "OK 3")
    expect send("new", hard_regions) == "OK 3" and send("new", "TABLE g") == table_of(3)
  })
}

test "a table that's read as a trial ends has all of that trial or none of it" {
  with_server(() => {
    read_row("ann", words([1, 2, 3, 4, 2, 3, 6, 7, 4, 8]))
    expect send("lab", hard_regions) == "OK 3"
    end = begin_reading("bob", words([1, 2, 6, 4]))
    log_in("reader")
    delay = each(0ms, 50ms, 100ms)
    (ended, found) = simulate(only: [], () => {
      tasks.all(
        () => send("lab", "END bob {end}"),
        () => {
          wait(delay)
          send("reader", "TABLE g")
        },
      )
    })

    expect ended == "OK 1 usable 100"
    expect found == table_of(3) or found == table_of(6)
    expect send("reader", "TABLE g") == table_of(6)
  })
}
