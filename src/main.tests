// These tests run the real main on a simulated network, disk and clock.
import tasks
import server/scenarios {
  close, power_loss, send_sigterm, set_disk_fault, start, udp_connect_to, wait, write_bytes,
}

with scenarios

const lab_token = "the-token-of-the-lab"
const booth_token = "the-token-of-the-booth"
const annex_token = "the token of the annex"

// Starts the server, and signs in on the connection named "lab".
fn with_server(scenario: fn()) { with_server_flags([], scenario) }

fn with_server_flags(flags: [Text], scenario: fn()) {
  settings: List<Text> = [
    "--listen=127.0.0.1:8090",
    "--udp=127.0.0.1:8091",
    "TOKENS=lab:{lab_token}",
    "TRACKERS=booth:{booth_token},annex:{annex_token}",
  ]

  scenarios.run(main, settings: settings + flags, () => {
    udp_connect_to("tracker", 8091)
    log_in("lab")
    scenario()
  })
}

fn log_in(connection: Str) { expect send(connection, "LOGIN {lab_token}") == "OK" }

// Sends a request on the named connection, which stays open. Returns the reply, which is empty if
// there wasn't one.
fn send(connection: Str, request: Str) -> Text {
  write_bytes(connection, "{request}\n", 10s).bytes().utf8_lossy().trim_end()
}

fn send_on_new_connection(request: Str) -> Text {
  log_in("new")
  send("new", request)
}

// ## Texts

// A text's name, the request that defines it, and how many lines it has.
data Passage { name: Text, request: Text, line_count: Size }

const horse = Passage {
  name: "horse",
  request: """
    TEXT horse 7
    100 100 190 130 The
    200 100 290 130 horse
    300 100 390 130 raced
    400 100 490 130 past
    100 160 190 190 the
    200 160 290 190 barn
    300 160 390 190 fell.
    """,
  line_count: 2,
}

// The boxes are 100 pixels apart along a line, and begin at 100 100.
fn grid(
  name: Str,
  line_count: Size,
  per_line: Size,
  spacing: Int = 60,
  height: Int = 30,
) -> Passage {
  boxes = List.filled_by(line_count * per_line, i => {
    (left, top) = (100 + 100 * (i % per_line), 100 + spacing * (i / per_line))
    "{left} {top} {left + 90} {top + height} w"
  })

  Passage { name, request: "TEXT {name} {boxes.size}\n{boxes.join("\n")}", line_count }
}

const row = grid("row", line_count: 1, per_line: 8)
const two = grid("two", line_count: 2, per_line: 2)

fn add_text(text: Passage) { expect send("lab", text.request) == "OK {text.line_count}" }

// ## Trials, a datagram at a time

// Defines the text, opens a session on the booth's tracker, and begins its first trial.
fn begin_trial(
  session: Str,
  text: Passage = row,
  start: Int = 0,
  rate: Int = 250,
  is_named: Bool = false,
) {
  add_text(text)
  expect send("lab", "OPEN {session} booth {rate}{if is_named { " named" } else { "" }}") == "OK"
  expect send("lab", "BEGIN {session} {text.name} {start}") == "OK 1"
}

// Returns a sample every `period` ms, from one time up to another. `position` is "X Y".
fn stare(from: Int, to: Int, position: Str, period: Int = 4) -> Text {
  List.filled_by((to - from) / period, i => "{from + period * i} {position}\n").join("")
}

fn send_samples(lines: Str, token: Str = booth_token) {
  expect write_bytes("tracker", "{token}\n{lines}", 1ms).bytes().is_empty()
}

fn send_samples_for(session: Str, lines: Str) {
  send_samples(lines, token: "{booth_token} {session}")
}

// A reading of `horse`, from 1000 ms on. The volunteer blinks past "raced", skips "the", and goes
// back from "fell." to "horse". The gaze drifts down by more than half a line.
fn send_horse_reading() {
  send_samples(stare(1_000, 1_200, "150 120") + stare(1_200, 1_440, "250 130"))
  send_samples(stare(1_440, 1_560, ". .") + stare(1_560, 1_760, "450 145"))
  send_samples(stare(1_760, 2_000, "220 205") + stare(2_000, 2_300, "350 215"))
  send_samples(stare(2_300, 2_600, "260 152"))
}

const horse_report = """
  OK 7 usable 92
  1 fixated 200 200 1 0 The
  2 doubtful 240 440 2 1 horse
  3 unknown - 0 0 0 raced
  4 doubtful 200 200 1 0 past
  5 skipped - 0 0 0 the
  6 fixated 240 240 1 0 barn
  7 fixated 300 300 1 0 fell.
  """

// ## Trials, a step at a time

// A step is how long it lasts, and what the tracker reports meanwhile, if its samples arrive.
data Step { duration: Int, position: Text? }

fn look(position: Str, duration: Int = 200) -> Step { Step { duration, position } }

// Looks at these words of `row`.
fn words(numbers: [Int]) -> List<Step> { numbers.map(number => look("{100 * number + 50} 115")) }

// Reads `two`. The sweep falls short, and stops on the last word from 400 to 520 ms.
const short_sweep: List<Step> = [
  look("150 115"),
  look("280 115"),
  look("220 175", 120),
  look("150 175"),
  look("250 175"),
]

// Opens a named session, begins its trial at 0, and sends a sample every 2 ms. Returns when the
// last step ends. The tracker goes on a little longer, so that an END needn't wait.
fn begin_reading(session: Str, steps: [Step], text: Passage = row) -> Int {
  begin_trial(session, text, rate: 500, is_named: true)
  var now = 0, last_position = ". ."
  for step in steps {
    if step.position is some(position) {
      send_samples_for(session, stare(now, now + step.duration, position, period: 2))
      last_position = position
    }

    now += step.duration
  }

  send_samples_for(session, stare(now, now + 20, last_position, period: 2))
  now
}

// Runs such a trial to its end, and returns the reply to its END.
fn read_text(session: Str, steps: [Step], text: Passage = row) -> Text {
  end = begin_reading(session, steps, text)
  send("lab", "END {session} {end}")
}

// Returns each word's line, from its status to its returns.
fn measures_of(session: Str) -> List<Text> {
  send("lab", "WORDS {session} 1").lines()[1..].map(line => line.words().list()[1..6].join(" "))
}

const read_once = "fixated 200 200 1 0"
const reread = "fixated 200 400 2 1"

fn unfixated(count: Size, status: Str) -> List<Text> { List.filled(count, "{status} - 0 0 0") }

// ## Connections and texts

test "a text can be sent again, but not changed, even after a power failure" {
  with_server(() => {
    expect send("lab", horse.request) == "OK 2"
    power_loss()
    start([])
    log_in("after")
    expect send("after", horse.request.replace("barn", "farm")).starts_with("ERR exists")
    expect send("after", horse.request) == "OK 2"
  })
}

test "a bad word rejects its whole text, and the connection stays in step" {
  with_server(() => {
    expect send("lab", horse.request.replace("290 130", "x 130"))
      == "ERR bad an argument is missing, extra, malformed or out of range"
    expect send("lab", horse.request) == "OK 2"
  })
}

test "a line that isn't a command closes the connection" {
  with_server(() => {
    reply = write_bytes("lab", "HELLO\n{horse.request}\n", 1s)
    expect reply.bytes() == "ERR unknown there's no such command\n"
    expect reply.is_closed()
  })
}

test "nothing runs without a valid token" {
  with_server(() => {
    first_line = each("", "LOGIN\n", "LOGIN not-the-token-of-the-lab\n", "LOGIN {booth_token}\n")
    reply = write_bytes("stranger", "{first_line}{horse.request}\n", 1s)
    expect reply.bytes() == "ERR login begin with LOGIN and a valid token\n"
    expect reply.is_closed()
  })
}

// ## Sessions and trials

test "a tracker has one session at a time" {
  with_server(() => {
    begin_trial("ann", horse, start: 1_000)
    expect send("lab", "OPEN ann booth 250") == "OK"
    expect send("lab", "OPEN bo attic 250").starts_with("ERR missing")
    expect send("lab", "OPEN ann booth 500").starts_with("ERR exists")
    expect send("lab", "OPEN bo booth 250").starts_with("ERR running")
    expect send("lab", "END ann 2000.5") == "OK 1 lost 0"
    expect send("lab", "OPEN bo booth 500") == "OK"
    expect send("lab", "BEGIN ann horse 3000").starts_with("ERR closed")
    expect send("lab", "OPEN ann booth 250").starts_with("ERR closed")
    expect send("lab", "BEGIN bo pony 0").starts_with("ERR missing")
    expect send("lab", "BEGIN bo horse 0") == "OK 1"
    expect send("lab", "SESSIONS") == "OK 2\nann booth 250 1 idle\nbo booth 500 0 running"
    expect send("lab", "TRIALS ann") == "OK 1\n1 horse 1000 2000.5 lost 0"
  })
}

test "a session can be opened again only as it was, named or not" {
  with_server(() => {
    (request, changed) = each(
      ("OPEN ann booth 250 named", "OPEN ann booth 250"),
      ("OPEN ann booth 250", "OPEN ann booth 250 named"),
    )
    expect send("lab", "OPEN ann booth 250 other").starts_with("ERR bad")
    expect send("lab", request) == "OK"
    expect send("lab", changed).starts_with("ERR exists")
    expect send("lab", request) == "OK"
    expect send("lab", "SESSIONS") == "OK 1\nann booth 250 0 idle"
  })
}

test "when two clients end a trial at different times, only one succeeds" {
  with_server(() => {
    begin_trial("ann", horse, start: 1_000)
    for name in ["2000", "2100"] { log_in(name) }
    replies =
      simulate(only: [], () => tasks.map(["2000", "2100"], end => send(end, "END ann {end}")))
    expect replies.count(reply => reply.starts_with("OK 1")) == 1
    expect replies.count(reply => reply.starts_with("ERR idle")) == 1
    expect send("lab", "SESSIONS") == "OK 1\nann booth 250 1 idle"
  })
}

// ## Samples

test "samples are kept only from the session's own tracker, once it's open" {
  with_server(() => {
    send_samples("0 10 10")
    begin_trial("ann", horse, start: 1_000)
    send_samples("4 10 10", token: each(annex_token, lab_token, ""))
    expect send("lab", "STATUS ann") == "OK 0 -"
    send_samples("8 10 10\n12.5 . .")
    expect send("lab", "STATUS ann") == "OK 2 12.5"
  })
}

test "a datagram that names a session is kept only if that one is open on its tracker" {
  with_server(() => {
    for request in ["OPEN ann booth 250", "OPEN bob booth 250", "OPEN cy annex 250"] {
      expect send("lab", request) == "OK"
    }

    send_samples_for(each("ann", "cy", "bo", "Bob", "bob bob", "b/b"), "4 10 10")
    send_samples("4 10 10", token: each("{annex_token} bob", "{lab_token} bob", "bob"))
    expect send("lab", "STATUS bob") == "OK 0 -" and send("lab", "STATUS cy") == "OK 0 -"
    send_samples_for(each("bob", "bob\r"), "8 10 10")
    expect send("lab", "STATUS bob") == "OK 1 8"
  })
}

test "a token may have spaces in it, with or without a session's name after it" {
  with_server(() => {
    expect send("lab", "OPEN cy annex 250") == "OK"
    send_samples("4 10 10", token: each(annex_token, "{annex_token} cy"))
    expect send("lab", "STATUS cy") == "OK 1 4"
  })
}

test "blinks and missing datagrams are listed as gaps" {
  with_server(() => {
    begin_trial("ann", horse, start: 1_000)
    send_samples(stare(1_400, 1_600, "150 115"))
    send_samples(stare(900, 1_100, "150 115") + stare(1_100, 1_200, ". ."))
    send_samples(stare(1_200, 1_300, "150 115"))
    expect send("lab", "GAPS ann 1").starts_with("ERR missing")
    expect send("lab", "END ann 1500") == "OK 1 lost 60"
    expect send("lab", "GAPS ann 1") == "OK 2\n1100 1200 blink\n1300 1400 lost"
  })
}

test "an end marker waits for the samples that it overtook" {
  with_server(() => {
    begin_trial("ann", horse, start: 1_000)
    (reply, _) = tasks.all(
      () => send("lab", "END ann 1500"),
      () => {
        wait(1s)
        send_samples(stare(1_000, 1_600, "150 115"))
      },
    )
    expect reply.starts_with("OK 1")
    expect send("lab", "GAPS ann 1") == "OK 0"
  })
}

test "after the tracker's clock is reset, the next volunteer gets none of the last one's gaze" {
  with_server(() => {
    begin_trial("ann", horse, start: 1_000)
    send_samples(stare(1_000, 1_600, "150 115"))
    expect send("lab", "END ann 1500").starts_with("OK 1")
    expect send("lab", "OPEN bo booth 250") == "OK"
    expect send("lab", "BEGIN bo horse 1000") == "OK 1"
    if each(false, true) { send_samples(stare(1_500, 1_600, "150 115")) }
    expect send("lab", "END bo 1500").starts_with("OK 1")
    expect send("lab", "GAPS bo 1") == "OK 1\n1000 1500 lost"
  })
}

test "samples from before the clock restarted aren't in the next volunteer's trial" {
  with_server(() => {
    add_text(horse)
    expect send("lab", "OPEN bo booth 250") == "OK"
    send_samples(stare(5_000, 6_000, "150 115"))
    wait(each(0s, 1s, 3s))
    expect send("lab", "BEGIN bo horse 4500") == "OK 1"
    send_samples(stare(each(0, 4_500), 7_100, "350 115"))
    expect send("lab", "END bo 7000") == "OK 1 usable 100"
    expect send("lab", "LOOKS bo 1") == "OK 1\n4500 7000 350 115 1 3"
  })
}

test "nor is a repeat of them, if the clock restarted before the next session was opened" {
  with_server(() => {
    add_text(horse)
    expect send("lab", "OPEN ann booth 250") == "OK"
    send_samples(stare(0, 2_000, "150 115"))
    send_samples(stare(0, 400, "350 115"))
    expect send("lab", "OPEN bo booth 250") == "OK"
    expect send("lab", "BEGIN bo horse 1000") == "OK 1"
    send_samples(stare(400, 1_500, "350 115"))
    send_samples(stare(1_600, 1_680, "150 115"))
    send_samples(stare(1_500, 2_100, "350 115"))
    expect send("lab", "END bo 2000") == "OK 1 usable 100"
    expect send("lab", "LOOKS bo 1") == "OK 1\n1000 2000 350 115 1 3"
  })
}

test "nor is a repeat that's the next session's first datagram" {
  with_server(() => {
    expect send("lab", "OPEN ann booth 250") == "OK"
    send_samples(stare(0, 1_000, "750 115"))
    send_samples(stare(1_000, 1_400, "750 115"))
    begin_trial("bob", start: 1_000)
    send_samples(stare(1_000, 1_400, "750 115"))
    send_samples(stare(1_400, 3_100, "150 115"))
    expect send("lab", "END bob 3000") == "OK 1 usable 80"
    expect send("lab", "LOOKS bob 1") == "OK 1\n1400 3000 150 115 1 1"
  })
}

test "an early datagram that's repeated or late, after a silence, costs the trial nothing" {
  with_server(() => {
    begin_trial("ann", horse, start: 1_000)
    early = stare(1_000, 1_200, "150 115")
    if each(true, false) { send_samples(early) }
    send_samples(stare(1_200, 5_000, "150 115"))
    wait(2_100ms)
    send_samples(early)
    expect send("lab", "END ann 5000") == "OK 1 usable 100"
  })
}

test "a look that goes on into the next trial is cut at the marker" {
  with_server(() => {
    begin_trial("ann", horse, start: 1_000)
    send_samples(stare(1_000, 1_600, "150 115"))
    expect send("lab", "END ann 1202").starts_with("OK 1")
    expect send("lab", "BEGIN ann horse 1202") == "OK 2"
    expect send("lab", "END ann 1500").starts_with("OK 2")
    expect send("lab", "LOOKS ann 1") == "OK 1\n1000 1202 150 115 1 1"
    expect send("lab", "LOOKS ann 2") == "OK 1\n1202 1500 150 115 1 1"
  })
}

// ## Named sessions

// Bob's trial is running, and Ann's session was the last.
fn send_under_each_name() {
  send_samples_for("ann", stare(1_000, 1_200, "750 115"))
  send_samples(stare(1_200, 1_400, "750 115"))
  send_samples_for("bob", stare(1_400, 3_100, "150 115"))
}

test "a named session takes only datagrams that name it, even after a power failure" {
  with_server(() => {
    expect send("lab", "OPEN ann booth 250 named") == "OK"
    begin_trial("bob", start: 1_000, is_named: true)
    if each(false, true) {
      power_loss()
      start([])
    }

    send_under_each_name()
    expect send_on_new_connection("END bob 3000") == "OK 1 usable 80"
    expect send("new", "LOOKS bob 1") == "OK 1\n1400 3000 150 115 1 1"
  })
}

test "another session also takes those that name none" {
  with_server(() => {
    expect send("lab", "OPEN ann booth 250 named") == "OK"
    begin_trial("bob", start: 1_000)
    send_under_each_name()
    expect send("lab", "END bob 3000") == "OK 1 usable 90"
    expect send("lab", "LOOKS bob 1") == "OK 2\n1200 1400 750 115 1 7\n1400 3000 150 115 1 1"
  })
}

test "a datagram that arrives as the next named session opens is never that session's" {
  with_server(() => {
    expect send("lab", "OPEN ann booth 250 named") == "OK"
    (opened, _) = simulate(only: [], () => {
      tasks.all(
        () => send("lab", "OPEN bob booth 250 named"),
        () => send_samples_for("ann", stare(0, 100, "750 115")),
      )
    })

    expect opened == "OK" and send("lab", "STATUS bob") == "OK 0 -"
  })
}

// Sends a datagram for each stretch of time, under the session's name.
fn send_stretches(session: Str, stretches: [(Int, Int)]) {
  for (from, to) in stretches { send_samples_for(session, stare(from, to, "150 115")) }
}

test "a late datagram finds its place in a long hole" {
  with_server(() => {
    begin_trial("ann", is_named: true)
    send_stretches("ann", [(0, 4_000), (6_000, 9_000), (4_400, 4_600), (9_000, 10_100)])
    expect send("lab", "END ann 10000") == "OK 1 usable 82"
    expect send("lab", "GAPS ann 1") == "OK 2\n4000 4400 lost\n4600 6000 lost"

    begin_trial("bob", is_named: true)
    send_stretches("bob", [(0, 1_000), (2_500, 4_000), (1_000, 2_500), (4_000, 5_200)])
    expect send("lab", "END bob 5000") == "OK 1 usable 100"
  })
}

test "a named session's clock can restart, and the next can be sent the same samples" {
  with_server(() => {
    for name in ["ann", "bob"] {
      begin_trial(name, is_named: true)
      if name == "ann" { send_samples_for(name, stare(0, 1_000, "750 115")) }
      send_stretches(name, [(0, 2_100)])
      expect send("lab", "END {name} 2000") == "OK 1 usable 100"
      expect send("lab", "LOOKS {name} 1") == "OK 1\n0 2000 150 115 1 1"
    }
  })
}

test "a repeated datagram changes the time in STATUS only if its session isn't named" {
  with_server(() => {
    (request, status) =
      each(("OPEN ann booth 500 named", "OK 100 198"), ("OPEN ann booth 500", "OK 100 98"))
    expect send("lab", request) == "OK"
    for first in [0, 100, 0] {
      send_samples_for("ann", stare(first, first + 100, "150 115", period: 2))
    }

    expect send("lab", "STATUS ann") == status
  })
}

// A 2,000 Hz tracker's two samples for each whole millisecond, up to and including `last`.
fn pairs_until(last: Int, x: Int = 150) -> List<Text> {
  List.filled_by(2 * (last + 1), i => "{i / 2} {x + i % 2} 115")
}

fn send_each(datagrams: [Text]) {
  for datagram in datagrams { send_samples_for("ann", datagram) }
}

fn in_fives(samples: [Text]) -> List<Text> { samples.chunks(5).map(five => five.join("\n")) }

test "repeats of samples that share their times aren't taken for a restart" {
  with_server(() => {
    begin_trial("ann", rate: 1_000, is_named: true)
    datagrams = in_fives(pairs_until(4_000))
    send_each(datagrams + datagrams.last_items(250).reversed())
    expect send("lab", "STATUS ann") == "OK 4001 4000"
    expect send("lab", "END ann 4000") == "OK 1 usable 100"
  })
}

test "nor are such samples that come a little late" {
  with_server(() => {
    begin_trial("ann", rate: 1_000, is_named: true)
    send_each(pairs_until(3_900))
    for x in [150, 151] { send_each(List.filled_by(100, i => "{3_901 + i} {x} 115")) }
    expect send("lab", "STATUS ann") == "OK 4001 4000"
    expect send("lab", "END ann 4000") == "OK 1 usable 100"
  })
}

test "that's so after a sample with a wild time too" {
  with_server(() => {
    begin_trial("ann", rate: 1_000, is_named: true)
    var samples = pairs_until(4_000)
    for time in 1_020..=3_480 by 20 { samples.swap(2 * time + 1, 2 * time + 2) }
    samples.insert(2 * 1_000, "99999 150 115")
    send_each(samples)
    expect send("lab", "END ann 4000") == "OK 1 usable 100"
    expect send("lab", "GAPS ann 1") == "OK 0"
  })
}

test "but such a tracker's restart is still noticed" {
  with_server(() => {
    begin_trial("ann", rate: 1_000, is_named: true)
    send_each(in_fives(pairs_until(1_000, x: 750) + pairs_until(2_100)))
    expect send("lab", "END ann 2000") == "OK 1 usable 100"
    expect send("lab", "LOOKS ann 1") == "OK 1\n0 2000 150 115 1 1"
  })
}

// ## Reading

test "each word's first pass, skip and returns are reported" {
  with_server(() => {
    begin_trial("ann", horse, start: 1_000)
    send_horse_reading()
    expect send("lab", "END ann 2500") == "OK 1 usable 92"
    expect send("lab", "WORDS ann 1") == horse_report
  })
}

test "a word that was passed while the samples were noise isn't called skipped" {
  with_server(() => {
    begin_trial("ann", horse, start: 1_000)
    noise = List.filled_by(50, i => stare(1_200 + 4 * i, 1_204 + 4 * i, "250 {60 * (i % 3)}"))
    send_samples(stare(1_000, 1_200, "150 115") + noise.join("") + stare(1_400, 1_700, "350 115"))
    expect send("lab", "END ann 1600").starts_with("OK 1")
    expect send("lab", "GAPS ann 1") == "OK 0"
    expect send("lab", "WORDS ann 1").lines()[2] == "2 unknown - 0 0 0 horse"
  })
}

test "nor is one that was read unseen, just after the text appeared with the eye beyond it" {
  with_server(() => {
    begin_trial("ann", horse, start: 1_000)
    send_samples(stare(1_000, 1_200, "350 115") + stare(1_800, 3_600, "450 115"))
    expect send("lab", "END ann 3500") == "OK 1 lost 76"
    expect send("lab", "WORDS ann 1").lines()[1..4].join("\n") == """
      1 unknown - 0 0 0 The
      2 unknown - 0 0 0 horse
      3 doubtful 200 200 1 0 raced
      """
  })
}

// The tracker reports this position for 100 ms, while the reader passes the second word.
fn send_reading_through(position: Str) {
  send_samples(stare(0, 800, "150 115"))
  send_samples(stare(800, 900, position))
  send_samples(stare(900, 1_300, "350 115"))
  send_samples(stare(1_300, 1_700, "450 115"))
  send_samples(stare(1_700, 2_100, "550 115"))
}

test "a blink that's reported as a position doesn't make a word skipped" {
  with_server(() => {
    begin_trial("ann")
    send_reading_through(each("0 0", "-32768 -32768", "-32768 115", "0.0 0.0"))
    expect send("lab", "END ann 2000") == "OK 1 usable 95"
    expect send("lab", "GAPS ann 1") == "OK 1\n800 900 blink"
    expect send("lab", "WORDS ann 1").lines()[2] == "2 unknown - 0 0 0 w"
  })
}

test "a position on the screen's edge is a look off the text" {
  with_server(() => {
    begin_trial("ann")
    send_reading_through("0 115")
    expect send("lab", "END ann 2000") == "OK 1 usable 100"
    expect send("lab", "LOOKS ann 1").lines()[2] == "800 900 0 115 - -"
  })
}

test "on two lines, a trial is lost if over half of its first second is" {
  with_server(() => {
    (text, lost_from, lost_to, verdict) = each(
      (two, 0, 504, "lost 87"),
      (two, 0, 500, "usable 87"),
      (row, 0, 504, "usable 87"),
      (two, 200, 800, "lost 85"),
    )
    begin_trial("ann", text)
    send_samples(stare(0, lost_from, "150 115"))
    send_samples(stare(lost_to, 4_100, "150 115"))
    expect send("lab", "END ann 4000") == "OK 1 {verdict}"
    expect send("lab", "LOOKS ann 1").ends_with("\n{lost_to} 4000 150 115 1 1")
    expect send("lab", "UNUSABLE")
      == if verdict.starts_with("lost") { "OK 1\nann 1 {verdict}" } else { "OK 0" }
  })
}

test "each trial is measured against its own text" {
  with_server(() => {
    // The first text may have as many words as the second, so that only their places differ.
    begin_trial("ann", each(row, grid("short_row", line_count: 1, per_line: 4)))
    add_text(two)
    send_samples(stare(0, 1_000, "350 115"))
    send_samples(stare(1_000, 1_500, "150 115"))
    send_samples(stare(1_500, 2_100, "150 175"))
    expect send("lab", "END ann 1000") == "OK 1 usable 100"
    expect send("lab", "BEGIN ann two 1000") == "OK 2"
    expect send("lab", "END ann 2000") == "OK 2 usable 100"
    expect send("lab", "WORDS ann 2") == """
      OK 4 usable 100
      1 fixated 500 500 1 0 w
      2 skipped - 0 0 0 w
      3 fixated 500 500 1 0 w
      4 unreached - 0 0 0 w
      """
  })
}

test "the trials that were too poorly tracked are listed, with the reason" {
  with_server(() => {
    begin_trial("ann", horse, start: 1_000)
    send_horse_reading()
    expect send("lab", "END ann 2500") == "OK 1 usable 92"
    expect send("lab", "BEGIN ann horse 3000") == "OK 2"
    send_samples(stare(3_000, 3_600, "900 700"))
    expect send("lab", "END ann 3500") == "OK 2 off_text 100"
    expect send("lab", "OPEN al annex 250") == "OK"
    expect send("lab", "BEGIN al horse 0") == "OK 1"
    expect send("lab", "END al 500") == "OK 1 lost 0"
    expect send("lab", "UNUSABLE") == "OK 2\nal 1 lost 0\nann 2 off_text 100"
  })
}

// ## Studies

const hard_regions = "REGIONS g row i1 hard 3\n1 2 subject\n3 5 verb\n7 8 end"

test "a definition can be sent again, but not changed, even after a power failure" {
  with_server(() => {
    add_text(row)
    expect send("lab", hard_regions) == "OK 3"
    power_loss()
    start([])
    (from, to) = each(("hard", "easy"), ("3 5", "3 6"), ("i1", "i2"), ("verb", "noun"))
    changed = hard_regions.replace(from, to)
    expect send_on_new_connection(changed).starts_with("ERR exists")
    expect send("new", hard_regions) == "OK 3"
    expect send("new", changed.replace("REGIONS g", "REGIONS h")) == "OK 3"
  })
}

test "bad regions define nothing, and the connection stays in step" {
  with_server(() => {
    add_text(row)
    expect send("lab", "REGIONS h nothing i1 hard 1\n1 1 a").starts_with("ERR missing")
    lines = each(
      "1 3 a\n3 4 b",
      "3 4 a\n1 2 b",
      "1 2 a\n3 4 a",
      "1 2 a\n3 4 b\n5 6 a",
      "2 1 a",
      "0 1 a",
      "8 9 a",
      "x\n3 4 b",
    )
    expect send("lab", "REGIONS h row i1 hard {lines.lines().size}\n{lines}")
      == "ERR bad an argument is missing, extra, malformed or out of range"
    expect send("lab", "TABLE h") == "ERR missing no text has been put in that study"
    expect send("lab", "REGIONS h row i1 hard 1\n8 8 a") == "OK 1"
  })
}

test "a bad first line of REGIONS is refused at once, and the next is taken for a request" {
  with_server(() => {
    add_text(row)
    expect send("lab", "REGIONS g row i1 hard 0").starts_with("ERR bad")
    reply = write_bytes("lab", "1 2 a\n", 1s)
    expect reply.bytes() == "ERR unknown there's no such command\n"
    expect reply.is_closed()
  })
}

test "when two clients define a text differently at once, only one succeeds" {
  with_server(() => {
    add_text(row)
    for name in ["hard", "easy"] { log_in(name) }
    replies = simulate(only: [], () => {
      tasks.map(["hard", "easy"], name => send(name, hard_regions.replace("hard", name)))
    })

    expect replies.count(reply => reply == "OK 3") == 1
    expect replies.count(reply => reply.starts_with("ERR exists")) == 1
  })
}

const blink = look(". .", 100)

fn read_row(session: Str, steps: [Step]) { expect read_text(session, steps).starts_with("OK 1") }

const study_table = """
  ann 1 i1 hard usable subject fixated 400 400 clear 0 600 1
  ann 1 i1 hard usable verb fixated 400 800 clear 1 800 2
  ann 1 i1 hard usable end fixated 200 600 clear 1 400 1
  bob 1 i1 hard usable subject fixated 400 400 clear 0 400 0
  bob 1 i1 hard usable verb skipped - - - - 200 1
  bob 1 i1 hard usable end unreached - - - - 0 0
  cy 1 i1 hard usable subject doubtful 400 400 doubtful 0 400 0
  cy 1 i1 hard usable verb unknown - - - - 200 1
  cy 1 i1 hard usable end unreached - - - - 0 0
  di 1 i1 hard usable subject fixated 200 200 clear 0 600 1
  di 1 i1 hard usable verb fixated 200 600 doubtful 1 200 0
  di 1 i1 hard usable end fixated 200 200 clear 0 200 0
  ed 1 i1 easy usable verb fixated 400 400 clear 0 400 0
  fay 1 i1 hard usable subject fixated 200 200 clear 0 200 0
  fay 1 i1 hard usable verb fixated 200 400 clear 0 400 1
  fay 1 i1 hard usable end unreached - - - - 0 0
  gus 1 i1 hard lost subject fixated 200 200 clear 0 200 0
  gus 1 i1 hard lost verb fixated 200 200 clear 0 200 0
  gus 1 i1 hard lost end doubtful 200 200 doubtful 0 200 0
  """

const study_means = """
  OK 4
  easy verb 1 0 400 1 400 0
  hard end 2 0 200 2 400 1
  hard subject 4 0 300 4 300 0
  hard verb 3 1 267 2 600 1
  """

fn table_of(count: Size) -> Text { "OK {count}\n{study_table.lines()[..count].join("\n")}" }

// Seven volunteers read for study g, whose table grows with each trial that ends.
fn run_study() {
  read_row("ann", words([1, 2, 3, 4, 2, 3, 6, 7, 4, 8]))
  expect send("lab", "TABLE g").starts_with("ERR missing")
  expect send("lab", "MEANS g").starts_with("ERR missing")
  expect send("lab", hard_regions) == "OK 3"
  expect send("lab", "TABLE g") == table_of(3)

  read_row("bob", words([1, 2, 6, 4]))
  read_row("cy", words([1, 2]) + [blink] + words([6, 4]))
  expect send("lab", "TABLE g") == table_of(9)
  read_row("di", words([1, 3, 2]) + [blink] + words([1, 6, 7]))

  add_text(two)
  expect send("lab", "REGIONS g two i1 easy 1\n2 3 verb") == "OK 1"
  expect send("lab", "MEANS g").lines()[1] == "easy verb 0 0 - 0 - 0"
  end = begin_reading("ed", short_sweep, two)
  expect send("lab", "TABLE g") == table_of(12)
  expect send("lab", "END ed {end}") == "OK 1 usable 100"
  expect send("lab", "TABLE g") == table_of(13)

  read_row("fay", words([1, 3]) + [look("350 600")] + words([4, 6]))
  read_row("gus", words([1, 3, 6, 7]) + [look(". .", 400)])
  expect send("lab", "TABLE g") == table_of(19)
}

test "a study has every volunteer's regions and their means, even after a power failure" {
  with_server(() => {
    run_study()
    expect send("lab", "MEANS g") == study_means
    power_loss()
    start([])
    expect send_on_new_connection("TABLE g") == table_of(19)
    expect send("new", "MEANS g") == study_means
  })
}

test "another study can divide the same text differently" {
  with_server(() => {
    run_study()
    other = each("h", "g2")
    expect send("lab", "REGIONS {other} row i9 all 1\n4 4 noun") == "OK 1"
    expect send("lab", "TABLE g") == table_of(19) and send("lab", "MEANS g") == study_means
    expect send("lab", "TABLE {other}")
      .starts_with("OK 6\nann 1 i9 all usable noun fixated 200 600 clear 1 400 1\n")
  })
}

test "a table goes by session and trial, and leaves out the trials on other texts" {
  with_server(() => {
    add_text(row)
    add_text(two)
    expect send("lab", "REGIONS g2 row i1 hard 1\n1 2 a") == "OK 1"
    expect send("lab", "TABLE g").starts_with("ERR missing")
    expect send("lab", "TABLE g2") == "OK 0"
    for session in ["bo", "al"] {
      expect send("lab", "OPEN {session} booth 250") == "OK"
      for number in 1..=10 {
        text = if number is 2 | 10 { "row" } else { "two" }
        expect send("lab", "BEGIN {session} {text} {number}000") == "OK {number}"
        expect send("lab", "END {session} {number}500") == "OK {number} lost 0"
      }
    }

    rows = ["al 2", "al 10", "bo 2", "bo 10"].map(id => "{id} i1 hard lost a unknown - - - - 0 0")
    expect send("lab", "TABLE g2") == "OK 4\n{rows.join("\n")}"
  })
}

test "means pool a condition's texts, are rounded only once, and go in byte order" {
  with_server(() => {
    add_text(row)
    add_text(two)
    expect send("lab", "REGIONS g row i1 c 3\n1 1 b\n2 2 a9\n3 3 a10") == "OK 3"
    expect send("lab", "REGIONS g two i2 c 2\n1 1 b\n2 2 Z") == "OK 2"
    for (session, text, end) in [("ann", row, "200.5"), ("bob", two, "202.4")] {
      _ = begin_reading(session, words([1]), text)
      expect send("lab", "END {session} {end}") == "OK 1 usable 100"
    }

    expect send("lab", "TABLE g").lines()[1]
      == "ann 1 i1 c usable b fixated 200.5 200.5 clear 0 200.5 0"
    expect send("lab", "MEANS g") == """
      OK 4
      c Z 0 0 - 0 - 0
      c a10 0 0 - 0 - 0
      c a9 0 0 - 0 - 0
      c b 2 0 201 2 201 0
      """
  })
}

// ## Flickers

// The samples in the ranges, which include both ends, have this position or are missing.
fn overwrite(steps: [Step], ranges: [(Int, Int)], position: Text?) -> List<Step> {
  positions = steps.flat_map(step => List.filled(step.duration / 2, step.position))
  List.filled_by(positions.size, i => {
    is_in_range = ranges.any(((from, to)) => from <= 2 * i <= to)
    Step { duration: 2, position: if is_in_range { position } else { positions[i] } }
  })
}

fn lose(steps: [Step], ranges: [(Int, Int)], is_eyeless: Bool = false) -> List<Step> {
  overwrite(steps, ranges, if is_eyeless { ". ." } else { none })
}

fn with_spike(steps: [Step], time: Int, position: Text) -> List<Step> {
  overwrite(steps, [(time, time)], position)
}

test "a flicker doesn't hide that a sweep fell short, but a longer gap does" {
  with_server(() => {
    expect read_text("gus", lose(short_sweep, [(460, 462)]), two) == "OK 1 usable 99"
    expect send("lab", "GAPS gus 1") == "OK 1\n460 464 lost"
    expect send("lab", "LOOKS gus 1").lines()[3] == "400 520 220 175 2 -"
    expect measures_of("gus") == [read_once, read_once, read_once, read_once]

    expect read_text("hal", lose(short_sweep, [(460, 470)]), two) == "OK 1 usable 98"
    expect measures_of("hal")[2..] == ["unknown - 200 1 1", "doubtful 120 320 2 1"]
  })
}

// The words of someone who reads 1, 2, 1 and 4.
fn measures_with(third: Str) -> List<Text> {
  seen: List<Text> = [reread, read_once, "{third} - 0 0 0", read_once]
  seen + unfixated(4, "unreached")
}

test "a flicker is still a gap, but doesn't make a word or its region unknown" {
  with_server(() => {
    steps = words([1, 2, 1, 4])
    expect read_text("ann", lose(steps, [(500, 502)])) == "OK 1 usable 99"
    expect send("lab", "GAPS ann 1") == "OK 1\n500 504 lost"
    expect measures_of("ann") == measures_with(third: "skipped")

    expect read_text("bob", lose(steps, [(500, 508)], is_eyeless: true)) == "OK 1 usable 98"
    expect send("lab", "GAPS bob 1") == "OK 1\n500 510 lost"
    expect measures_of("bob") == measures_with(third: "skipped")

    expect read_text("cy", lose(steps, [(500, 510)], is_eyeless: true)) == "OK 1 usable 98"
    expect send("lab", "GAPS cy 1") == "OK 1\n500 512 lost"
    expect measures_of("cy") == measures_with(third: "unknown")

    expect read_text("di", lose(steps, [(480, 488), (500, 508)])) == "OK 1 usable 97"
    expect send("lab", "GAPS di 1") == "OK 2\n480 490 lost\n500 510 lost"
    expect measures_of("di") == measures_with(third: "skipped")

    expect read_text("ed", lose(steps[..3], [(500, 502)])) == "OK 1 usable 99"
    expect measures_of("ed")[2..] == unfixated(6, "unreached")

    expect read_text("fay", lose(steps[..3], [(596, 598)])) == "OK 1 usable 99"
    expect send("lab", "GAPS fay 1") == "OK 1\n596 600 lost"
    expect measures_of("fay")[2..] == unfixated(6, "unknown")

    expect send("lab", "REGIONS f row i1 hard 1\n3 3 verb") == "OK 1"
    expect send("lab", "TABLE f") == """
      OK 6
      ann 1 i1 hard usable verb skipped - - - - 0 0
      bob 1 i1 hard usable verb skipped - - - - 0 0
      cy 1 i1 hard usable verb unknown - - - - 0 0
      di 1 i1 hard usable verb skipped - - - - 0 0
      ed 1 i1 hard usable verb unreached - - - - 0 0
      fay 1 i1 hard usable verb unknown - - - - 0 0
      """
    expect send("lab", "MEANS f") == "OK 1\nhard verb 0 3 - 0 - 0"
  })
}

test "a word or a region that was passed in a flicker isn't called skipped" {
  with_server(() => {
    (loss, is_eyeless) = (each((598, 598), (600, 608)), each(false, true))
    _ = read_text("ann", lose(words([1, 2, 1, 5]), [loss], is_eyeless))
    expect measures_of("ann")[2..4] == unfixated(2, "unknown")
    expect send("lab", "REGIONS f row i1 hard 1\n3 4 verb") == "OK 1"
    expect send("lab", "TABLE f") == "OK 1\nann 1 i1 hard usable verb unknown - - - - 0 0"
  })
}

test "a spike just before a flicker doesn't split a look" {
  with_server(() => {
    is_eyeless = each(false, true)
    steps = lose(with_spike(short_sweep, 460, "220 200"), [(462, 462)], is_eyeless)
    expect read_text("ann", steps, two) == "OK 1 usable 99"
    expect send("lab", "GAPS ann 1") == "OK 1\n462 464 lost"
    expect send("lab", "LOOKS ann 1").lines()[3] == "400 520 220 175 2 -"
    expect measures_of("ann") == [read_once, read_once, read_once, read_once]
  })
}

test "nor does it hide a brief one" {
  with_server(() => {
    is_eyeless = each(false, true)
    reading = words([1, 2]) + [look("350 115", 90)] + words([2, 4])
    steps = lose(with_spike(reading, 444, "350 140"), [(446, 446)], is_eyeless)
    expect read_text("ann", steps) == "OK 1 usable 99"
    expect send("lab", "GAPS ann 1") == "OK 1\n446 448 lost"
    expect measures_of("ann")[1..3] == [reread, "fixated 90 90 1 0"]
  })
}

test "flickers alone can make a trial lost" {
  with_server(() => {
    losses = List.filled_by(30, i => (20 * i + 4, 20 * i + 12))
    expect read_text("ann", lose(words([1, 2, 3]), losses)) == "OK 1 lost 50"
    expect send("lab", "GAPS ann 1").starts_with("OK 30\n4 14 lost\n")
  })
}

// ## Lines

test "a sweep that lands a little high or low doesn't move the rest of the text" {
  with_server(() => {
    tight = grid("tight", line_count: 4, per_line: 6, spacing: 40, height: 40)
    var steps = List.filled_by(24, i => look("{150 + 100 * (i % 6)} {120 + 40 * (i / 6)}"))
    (seventh, eighth) = each(("150 172", "250 151"), ("150 148", "250 169"))
    steps[6] = look(seventh)
    steps[7] = look(eighth)
    expect read_text("ann", steps, tight) == "OK 1 usable 100"
    expect measures_of("ann") == List<Text>.filled(24, read_once)
  })
}

const page = grid("page", line_count: 4, per_line: 10)

// Reads each range of `page`'s words, which includes both ends. The tracker reports each word of a
// line `slant` pixels lower than the one before.
fn page_looks(ranges: [(Int, Int)], slant: Int = 0) -> List<Step> {
  ranges.flat_map(((first, last)) => {
    List.filled_by(last - first + 1, i => {
      (line, column) = ((first + i - 1) / 10, (first + i - 1) % 10)
      look("{150 + 100 * column} {115 + 60 * line + slant * column}")
    })
  })
}

// Returns the measures of `page`'s words.
fn read_page(steps: [Step]) -> List<Text> {
  expect read_text("ann", steps, page) == "OK 1 usable 100"
  measures_of("ann")
}

// The measures of `page`, if the words from `first` to `last` are reread.
fn page_with_reread(first: Int, last: Int) -> List<Text> {
  List<Text>.filled_by(40, i => if first <= i + 1 <= last { reread } else { read_once })
}

test "going back to reread under a slanting drift makes no word skipped" {
  with_server(() => {
    (slant, furthest, back_to, on_from, last_reread) =
      each((4, 9, 1, 10, 2), (4, 11, 9, 11, 11), (-4, 18, 11, 19, 12))
    steps = page_looks([(1, furthest), (back_to, back_to + 1), (on_from, 40)], slant)
    expect read_page(steps) == page_with_reread(back_to, last_reread)
  })
}

test "two looks just above the text don't move the reading that follows" {
  with_server(() => {
    steps = page_looks([(1, 10)]) + [look("150 80"), look("175 80")] + page_looks([(11, 40)])
    expect read_page(steps)[1..] == List<Text>.filled(39, read_once)
  })
}

test "nor do two just below it" {
  with_server(() => {
    steps = page_looks([(1, 40)]) + [look("150 335"), look("250 335")] + page_looks([(11, 40)])
    (found, expected) = (read_page(steps), page_with_reread(11, 40))
    expect found[..30] == expected[..30] and found[32..] == expected[32..]
  })
}

test "a look well below a text of one line has that line, but no word" {
  with_server(() => {
    steps = words([1, 2, 3]) + [look("750 180")] + words([4, 5, 6, 7, 8])
    expect read_text("ann", steps) == "OK 1 usable 100"
    expect send("lab", "LOOKS ann 1").lines()[4] == "600 800 750 180 1 -"
    expect measures_of("ann") == List<Text>.filled(8, read_once)
  })
}

// ## Looks and words

test "two places 20 pixels apart are two looks, or one if the radius is 25" {
  (flags, looks, measure) = each(
    (List<Text>(), "OK 2\n0 200 130 115 1 1\n200 400 150 115 1 1", "fixated 400 400 2 0"),
    (["--radius=25"], "OK 1\n0 400 140 115 1 1", "fixated 400 400 1 0"),
  )
  with_server_flags(flags, () => {
    expect read_text("ann", [look("130 115"), look("150 115")]) == "OK 1 usable 100"
    expect send("lab", "LOOKS ann 1") == looks
    expect measures_of("ann")[0] == measure
  })
}

test "a trial that's mostly jumps is unsteady, though it has no gap" {
  with_server(() => {
    jumps = List.filled_by(20, i => look(if i % 2 == 0 { "250 115" } else { "450 115" }, 20))
    expect read_text("ann", words([1]) + jumps) == "OK 1 unsteady 100"
    expect send("lab", "GAPS ann 1") == "OK 0"
    expect send("lab", "LOOKS ann 1") == "OK 1\n0 200 150 115 1 1"
    expect measures_of("ann")[0] == "doubtful 200 200 1 0"
    expect measures_of("ann")[1..] == unfixated(7, "unknown")
    expect send("lab", "UNUSABLE") == "OK 1\nann 1 unsteady 100"
  })
}

test "a look in a wide space goes to a word only if it's within that word's height of it" {
  with_server(() => {
    request = "TEXT wide 2\n100 100 190 130 w\n260 100 350 130 w"
    wide = Passage { name: "wide", request, line_count: 1 }
    steps = [150, 200, 225, 245].map(x => look("{x} 115"))
    expect read_text("ann", steps, wide) == "OK 1 usable 100"
    expect send("lab", "LOOKS ann 1") == """
      OK 4
      0 200 150 115 1 1
      200 400 200 115 1 1
      400 600 225 115 1 -
      600 800 245 115 1 2
      """
    expect measures_of("ann") == ["fixated 400 400 2 0", read_once]
  })
}

// ## Failures and races

// This runs many times, each with a different fault inside `simulate`: a crash, a power loss, a
// full disk or a failed sync, at each write and sync in turn.
test "whatever fails, a confirmed trial is kept, and another can be ended again" {
  with_server(() => {
    begin_trial("ann", horse, start: 1_000)
    send_horse_reading()
    reply = simulate(() => send("lab", "END ann 2500"))

    retry = send_on_new_connection("END ann 2500")
    words = send("new", "WORDS ann 1")
    if retry == "OK 1 usable 92" {
      expect words == horse_report
    } else {
      // The samples went with the process.
      expect retry == "OK 1 lost 0" and not reply.starts_with("OK")
      expect words.count(" unknown ") == 7
    }
  })
}

type Action = read_trial | lose_trial | next_volunteer | lose_power
type Actions = List<Action> where it.size <= 8

// `rows` is what TRIALS should list, and `looks` is what LOOKS should give for each.
data Sitting { rows: List<Text> = [], looks: List<Text> = [] }

// Every volunteer's clock starts at 0, so their trials have the same times.
test "every session keeps each of its trials, with that trial's own analysis" (actions: Actions) {
  with_server(() => {
    add_text(horse)
    expect send("lab", "OPEN v0 booth 250") == "OK"
    var sittings: List<Sitting> = [Sitting {}]
    for step, action in actions {
      if action is :next_volunteer {
        expect send("lab", "OPEN v{sittings.size} booth 250") == "OK"
        sittings.push(Sitting {})
      } else if action is :lose_power {
        power_loss()
        start([])
        close("lab")
        log_in("lab")
      } else {
        run_trial("v{sittings.size - 1}", edit sittings[sittings.size - 1], action, x: 110 + step)
      }
    }

    for index, sitting in sittings {
      expect send("lab", "TRIALS v{index}").lines()[1..].join("\n") == sitting.rows.join("\n")
      for trial, looks in sitting.looks {
        expect send("lab", "LOOKS v{index} {trial + 1}") == looks
      }
    }
  })
}

// The volunteer stares at `x`, on the first word, unless the tracker is silent.
fn run_trial(session: Str, edit sitting: Sitting, action: Action, x: Int) {
  number = sitting.rows.size + 1
  (from, to) = (1_000 * number, 1_000 * number + 300)
  is_tracked = action is :read_trial
  verdict = if is_tracked { "usable 100" } else { "lost 0" }
  expect send("lab", "BEGIN {session} horse {from}") == "OK {number}"
  if is_tracked { send_samples(stare(from, to + 4, "{x} 115")) }
  expect send("lab", "END {session} {to}") == "OK {number} {verdict}"
  sitting.rows.push("{number} horse {from} {to} {verdict}")
  sitting.looks.push(if is_tracked { "OK 1\n{from} {to} {x} 115 1 1" } else { "OK 0" })
}

test "a trial that's running outlasts a power failure, and the samples that it lost are a gap" {
  with_server(() => {
    begin_trial("ann", horse, start: 1_000)
    send_samples(stare(1_000, 1_200, "150 115"))
    power_loss()
    start([])
    send_samples(stare(1_400, 3_100, "350 115"))
    expect send_on_new_connection("END ann 3000") == "OK 1 usable 80"
    expect send("new", "WORDS ann 1").lines()[2] == "2 unknown - 0 0 0 horse"
  })
}

test "while the disk is full, a trial's samples wait for another try" {
  with_server(() => {
    begin_trial("ann", horse, start: 1_000)
    send_horse_reading()
    set_disk_fault(:full)
    expect send("lab", "END ann 2500").starts_with("ERR down")
    set_disk_fault(:ok)
    expect send_on_new_connection("END ann 2500") == "OK 1 usable 92"
  })
}

test "a shutdown goes on collecting for a trial that is ending" {
  with_server(() => {
    begin_trial("ann", horse, start: 1_000)
    (reply, _, _) = tasks.all(
      () => send("lab", "END ann 2500"),
      () => {
        wait(100ms)
        send_sigterm()
      },
      () => {
        wait(1s)
        send_horse_reading()
      },
    )
    expect reply == "OK 1 usable 92"
  })
}

test "when two clients send the same end marker at once, there's one trial" {
  with_server(() => {
    begin_trial("ann", horse, start: 1_000)
    send_horse_reading()
    for name in ["a", "b"] { log_in(name) }

    replies = simulate(only: [], () => tasks.map(["a", "b"], name => send(name, "END ann 2500")))
    expect replies == ["OK 1 usable 92", "OK 1 usable 92"]
    expect send("lab", "TRIALS ann") == "OK 1\n1 horse 1000 2500 usable 92"
  })
}

test "when a trial begins as another session opens on its tracker, only one succeeds" {
  with_server(() => {
    add_text(horse)
    expect send("lab", "OPEN ann booth 250") == "OK"
    log_in("other")
    (begun, opened) = simulate(only: [], () => {
      tasks.all(() => send("lab", "BEGIN ann horse 0"), () => send("other", "OPEN bo booth 250"))
    })

    expect (begun == "OK 1" and opened.starts_with("ERR running"))
      or (begun.starts_with("ERR closed") and opened == "OK")
  })
}

test "whatever fails, a confirmed definition is kept, and another is whole or absent" {
  with_server(() => {
    read_row("ann", words([1, 2, 3, 4, 2, 3, 6, 7, 4, 8]))
    reply = simulate(() => send("lab", hard_regions))
    found = send_on_new_connection("TABLE g")
    expect found == table_of(3) or (found.starts_with("ERR missing") and reply != "OK 3")
    expect send("new", hard_regions) == "OK 3" and send("new", "TABLE g") == table_of(3)
  })
}

test "a table that's read as a trial ends has all of that trial or none of it" {
  with_server(() => {
    read_row("ann", words([1, 2, 3, 4, 2, 3, 6, 7, 4, 8]))
    expect send("lab", hard_regions) == "OK 3"
    end = begin_reading("bob", words([1, 2, 6, 4]))
    log_in("reader")
    delay = each(0ms, 50ms, 100ms)
    (ended, found) = simulate(only: [], () => {
      tasks.all(
        () => send("lab", "END bob {end}"),
        () => {
          wait(delay)
          send("reader", "TABLE g")
        },
      )
    })

    expect ended == "OK 1 usable 100"
    expect found == table_of(3) or found == table_of(6)
    expect send("reader", "TABLE g") == table_of(6)
  })
}
