// Parses the lines that the experiment and the researchers send. README.md lists the commands.
import ./layout { Label, Word }
import ./regions { Region }
import ./rejection { Rejection }
import ./reports { Query, TrialId }
import ./sessions { Running }
import ./timing { Rate, Time }
import ./units { Name, Pixel }

pub data RegionsHeading { study: Name, text: Name, item: Name, condition: Name, count: Size }

pub type Request =
  | text(name: Name, word_count: Size)  // A line for each word follows.
  | regions(RegionsHeading)             // A line for each region follows.
  | open(session: Name, tracker: Name, rate: Rate, is_named: Bool)
  | begin(session: Name, trial: Running)
  | end(session: Name, time: Time)
  | status(session: Name)
  | query(Query)

const commands =
  "TEXT REGIONS OPEN BEGIN END STATUS SESSIONS TRIALS UNUSABLE GAPS LOOKS WORDS TABLE MEANS"

// Returns the token in a connection's first line.
pub fn parse_login(line: [u8]) -> Text? {
  ["LOGIN", token] = (try line.utf8()).words().list()[..] else return none
  token
}

pub fn parse_request(line: [u8]) -> Request fails Rejection {
  text = line.utf8() else fail :unknown
  match text.words().list() {
    ["TEXT", name, count] => :text(parse_name(name), parse_int(count, 1, layout.max_words))
    ["REGIONS", study, name, item, condition, count] => :regions(RegionsHeading {
      study: parse_name(study),
      text: parse_name(name),
      item: parse_name(item),
      condition: parse_name(condition),
      count: parse_int(count, 1, regions.max_regions),
    })
    ["OPEN", session, tracker, rate] =>
      :open(parse_name(session), parse_name(tracker), parse_rate(rate), false)
    ["OPEN", session, tracker, rate, "named"] =>
      :open(parse_name(session), parse_name(tracker), parse_rate(rate), true)
    ["BEGIN", session, name, time] =>
      :begin(parse_name(session), Running { text: parse_name(name), start: parse_time(time) })
    ["END", session, time] => :end(parse_name(session), parse_time(time))
    ["STATUS", session] => :status(parse_name(session))
    ["SESSIONS"] => :query(:sessions)
    ["TRIALS", session] => :query(:trials(parse_name(session)))
    ["UNUSABLE"] => :query(:unusable)
    ["GAPS", session, number] => :query(:gaps(parse_trial(session, number)))
    ["LOOKS", session, number] => :query(:looks(parse_trial(session, number)))
    ["WORDS", session, number] => :query(:words(parse_trial(session, number)))
    ["TABLE", study] => :query(:table(parse_name(study)))
    ["MEANS", study] => :query(:means(parse_name(study)))
    [command, ..] if commands.words().has(command) => fail :bad
    else => fail :unknown
  }
}

// Reads "LEFT TOP RIGHT BOTTOM WORD".
pub fn parse_word(line: [u8]) -> Word fails Rejection {
  text = line.utf8() else fail :bad
  [left_text, top_text, right_text, bottom_text, label] = text.words().list()[..] else fail :bad
  (left, right) = (parse_edge(left_text), parse_edge(right_text))
  (top, bottom) = (parse_edge(top_text), parse_edge(bottom_text))
  if left >= right or top >= bottom { fail :bad }
  Word { label: Label.of(label) else fail :bad, left, top, right, bottom }
}

// Reads "FIRST LAST NAME", where words are numbered from 1.
pub fn parse_region(line: [u8]) -> Region fails Rejection {
  text = line.utf8() else fail :bad
  [first_text, last_text, name] = text.words().list()[..] else fail :bad
  first = parse_int(first_text, 1, layout.max_words)
  last = parse_int(last_text, first, layout.max_words)
  Region { name: parse_name(name), first: first - 1, last: last - 1 }
}

fn parse_name(text: Str) -> Name fails Rejection { Name.of(text) else fail :bad }

fn parse_trial(session: Str, number: Str) -> TrialId fails Rejection {
  TrialId { session: parse_name(session), number: parse_int(number, 1, sessions.max_trials) }
}

fn parse_edge(text: Str) -> Pixel fails Rejection { units.parse_pixel(text) else fail :bad }

fn parse_time(text: Str) -> Time fails Rejection { timing.parse(text) else fail :bad }

fn parse_rate(text: Str) -> Rate fails Rejection {
  Rate.of(text.parse_digits(10) else fail :bad) else fail :bad
}

fn parse_int(text: Str, low: Int, high: Int) -> Int fails Rejection {
  number = text.parse_digits(10) else fail :bad
  if not low <= number <= high { fail :bad }
  number
}

test "no line makes a parser panic" (line: List<u8>) {
  _ = parse_login(line)
  _ = parse_request(line) catch _ {}
  _ = parse_word(line) catch _ {}
  _ = parse_region(line) catch _ {}
}

expect parse_request(each("TEXT a 0", "TEXT a 2001", "TEXT a/b 1", "TEXT a")) fails :bad
expect parse_request(each("OPEN s t 29", "BEGIN s a -1", "END s", "SESSIONS s")) fails :bad

expect parse_request(
  each("OPEN s t 30 NAMED", "OPEN s t named", "OPEN s t 30 named named")
) fails :bad

expect parse_word("10 20 50.4 40 café").right == 50
expect parse_word(each("10 20 10 40 a", "10 40 50 20 a", "10 20 50 40", "1 2 3 4 \0")) fails :bad

expect parse_request(
  each("REGIONS g a i c 0", "REGIONS g a i c 2001", "REGIONS g a i 1")
) fails :bad

expect parse_request(
  each("REGIONS g/ a i c 1", "REGIONS g a i/ c 1", "REGIONS g a i c/ 1")
) fails :bad

expect parse_region("1 2000 all") == Region { name: "all", first: 0, last: 1_999 }
expect parse_region(each("1 2001 a", "1 2", "1 2 a b", "1 2 a/b", "-1 2 a", "1.5 2 a")) fails :bad
expect parse_request(each("TABLE", "TABLE g h", "MEANS", "MEANS g/")) fails :bad
