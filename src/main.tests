// The helpers that the tests in scenes/ share. Each of those runs the real main on a simulated
// network, disk and clock.
import server/scenarios { udp_connect_to, write_bytes }

// ## The server

pub const lab_token = "the-token-of-the-lab"
pub const booth_token = "the-token-of-the-booth"
pub const annex_token = "the token of the annex"

// Starts the server, and signs in on the connection named "lab".
pub fn with_server(scenario: fn()) { with_server_settings([], scenario) }

// Each extra setting is a flag, or an environment variable that replaces the usual one.
pub fn with_server_settings(extra: [Text], scenario: fn()) {
  settings: List<Text> = [
    "--listen=127.0.0.1:8090",
    "--udp=127.0.0.1:8091",
    "TOKENS=lab:{lab_token}",
    "TRACKERS=booth:{booth_token},annex:{annex_token}",
  ]

  scenarios.run(main, settings: settings + extra, () => {
    udp_connect_to("tracker", 8091)
    log_in("lab")
    scenario()
  })
}

pub fn log_in(connection: Str) { expect send(connection, "LOGIN {lab_token}") == "OK" }

// Sends a request on the named connection, which stays open. Returns the reply, which is empty if
// there wasn't one.
pub fn send(connection: Str, request: Str) -> Text {
  write_bytes(connection, "{request}\n", 10s).bytes().utf8_lossy().trim_end()
}

pub fn send_on_new_connection(request: Str) -> Text {
  log_in("new")
  send("new", request)
}

// ## Texts

// A text's name, the request that defines it, and how many lines it has.
pub data Passage { name: Text, request: Text, line_count: Size }

pub const horse = Passage {
  name: "horse",
  request: """
    TEXT horse 7
    100 100 190 130 The
    200 100 290 130 horse
    300 100 390 130 raced
    400 100 490 130 past
    100 160 190 190 the
    200 160 290 190 barn
    300 160 390 190 fell.
    """,
  line_count: 2,
}

// The boxes are 100 pixels apart along a line, and begin at 100 100.
pub fn grid(
  name: Str,
  line_count: Size,
  per_line: Size,
  spacing: Int = 60,
  height: Int = 30,
) -> Passage {
  boxes = List.filled_by(line_count * per_line, i => {
    (left, top) = (100 + 100 * (i % per_line), 100 + spacing * (i / per_line))
    "{left} {top} {left + 90} {top + height} w"
  })

  Passage { name, request: "TEXT {name} {boxes.size}\n{boxes.join("\n")}", line_count }
}

pub const row = grid("row", line_count: 1, per_line: 8)
pub const two = grid("two", line_count: 2, per_line: 2)

pub fn add_text(text: Passage) { expect send("lab", text.request) == "OK {text.line_count}" }

// ## Trials, a datagram at a time

// Defines the text, opens a session on the booth's tracker, and begins its first trial.
pub fn begin_trial(
  session: Str,
  text: Passage = row,
  start: Int = 0,
  rate: Int = 250,
  is_named: Bool = false,
) {
  add_text(text)
  expect send("lab", "OPEN {session} booth {rate}{if is_named { " named" } else { "" }}") == "OK"
  expect send("lab", "BEGIN {session} {text.name} {start}") == "OK 1"
}

// Returns a sample every `period` ms, from one time up to another. `position` is "X Y".
pub fn stare(from: Int, to: Int, position: Str, period: Int = 4) -> Text {
  List.filled_by((to - from) / period, i => "{from + period * i} {position}\n").join("")
}

pub fn send_samples(lines: Str, token: Str = booth_token) {
  expect write_bytes("tracker", "{token}\n{lines}", 1ms).bytes().is_empty()
}

pub fn send_samples_for(session: Str, lines: Str) {
  send_samples(lines, token: "{booth_token} {session}")
}

// A reading of `horse`, from 1000 ms on. The volunteer blinks past "raced", skips "the", and goes
// back from "fell." to "horse". The gaze drifts down by more than half a line.
pub fn send_horse_reading() {
  send_samples(stare(1_000, 1_200, "150 120") + stare(1_200, 1_440, "250 130"))
  send_samples(stare(1_440, 1_560, ". .") + stare(1_560, 1_760, "450 145"))
  send_samples(stare(1_760, 2_000, "220 205") + stare(2_000, 2_300, "350 215"))
  send_samples(stare(2_300, 2_600, "260 152"))
}

pub const horse_report = """
  OK 7 usable 92
  1 fixated 200 200 1 0 The
  2 doubtful 240 440 2 1 horse
  3 unknown - 0 0 0 raced
  4 doubtful 200 200 1 0 past
  5 skipped - 0 0 0 the
  6 fixated 240 240 1 0 barn
  7 fixated 300 300 1 0 fell.
  """

// ## Trials, a step at a time

// A step is how long it lasts, and what the tracker reports meanwhile, if its samples arrive.
pub data Step { duration: Int, position: Text? }

pub fn look(position: Str, duration: Int = 200) -> Step { Step { duration, position } }

// Looks at these words of `row`.
pub fn words(numbers: [Int]) -> List<Step> {
  numbers.map(number => look("{100 * number + 50} 115"))
}

// Reads `two`. The sweep falls short, and stops on the last word from 400 to 520 ms.
pub const short_sweep: List<Step> = [
  look("150 115"),
  look("280 115"),
  look("220 175", 120),
  look("150 175"),
  look("250 175"),
]

// Opens a named session, begins its trial at 0, and sends a sample every 2 ms. Returns when the
// last step ends. The tracker goes on a little longer, so that an END needn't wait.
pub fn begin_reading(session: Str, steps: [Step], text: Passage = row) -> Int {
  begin_trial(session, text, rate: 500, is_named: true)
  var now = 0, last_position = ". ."
  for step in steps {
    if step.position is some(position) {
      send_samples_for(session, stare(now, now + step.duration, position, period: 2))
      last_position = position
    }

    now += step.duration
  }

  send_samples_for(session, stare(now, now + 20, last_position, period: 2))
  now
}

// Runs such a trial to its end, and returns the reply to its END.
pub fn read_text(session: Str, steps: [Step], text: Passage = row) -> Text {
  end = begin_reading(session, steps, text)
  send("lab", "END {session} {end}")
}

// Returns each word's line, from its status to its returns.
pub fn measures_of(session: Str) -> List<Text> {
  send("lab", "WORDS {session} 1").lines()[1..].map(line => line.words().list()[1..6].join(" "))
}

pub const read_once = "fixated 200 200 1 0"
pub const reread = "fixated 200 400 2 1"

pub fn unfixated(count: Size, status: Str) -> List<Text> { List.filled(count, "{status} - 0 0 0") }
