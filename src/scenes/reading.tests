// What's reported of a trial's looks, words and quality.
import server/scenarios
import ../main {
  add_text, begin_trial, grid, horse, horse_report, look, measures_of, Passage, read_once,
  read_text, row, send, send_horse_reading, send_samples, stare, two, unfixated, with_server,
  with_server_settings, words,
}

with scenarios

test "each word's first pass, skip and returns are reported" {
  with_server(() => {
    begin_trial("ann", horse, start: 1_000)
    send_horse_reading()
    expect send("lab", "END ann 2500") == "OK 1 usable 92"
    expect send("lab", "WORDS ann 1") == horse_report
  })
}

test "a word that was passed while the samples were noise isn't called skipped" {
  with_server(() => {
    begin_trial("ann", horse, start: 1_000)
    noise = List.filled_by(50, i => stare(1_200 + 4 * i, 1_204 + 4 * i, "250 {60 * (i % 3)}"))
    send_samples(stare(1_000, 1_200, "150 115") + noise.join("") + stare(1_400, 1_700, "350 115"))
    expect send("lab", "END ann 1600").starts_with("OK 1")
    expect send("lab", "GAPS ann 1") == "OK 0"
    expect send("lab", "WORDS ann 1").lines()[2] == "2 unknown - 0 0 0 horse"
  })
}

test "a word that was read unseen, after the text appeared with the eye beyond it, is unknown" {
  with_server(() => {
    begin_trial("ann", horse, start: 1_000)
    send_samples(stare(1_000, 1_200, "350 115") + stare(1_800, 3_600, "450 115"))
    expect send("lab", "END ann 3500") == "OK 1 lost 76"
    expect send("lab", "WORDS ann 1").lines()[1..4].join("\n") == """
      1 unknown - 0 0 0 The
      2 unknown - 0 0 0 horse
      3 doubtful 200 200 1 0 raced
      """
  })
}

// The tracker reports this position for 100 ms, while the reader passes the second word.
fn send_reading_through(position: Str) {
  send_samples(stare(0, 800, "150 115"))
  send_samples(stare(800, 900, position))
  send_samples(stare(900, 1_300, "350 115"))
  send_samples(stare(1_300, 1_700, "450 115"))
  send_samples(stare(1_700, 2_100, "550 115"))
}

test "a blink that's reported as a position doesn't make a word skipped" {
  with_server(() => {
    begin_trial("ann")
    send_reading_through(each("0 0", "-32768 -32768", "-32768 115", "0.0 0.0"))
    expect send("lab", "END ann 2000") == "OK 1 usable 95"
    expect send("lab", "GAPS ann 1") == "OK 1\n800 900 blink"
    expect send("lab", "WORDS ann 1").lines()[2] == "2 unknown - 0 0 0 w"
  })
}

test "a position on the screen's edge is a look off the text" {
  with_server(() => {
    begin_trial("ann")
    send_reading_through("0 115")
    expect send("lab", "END ann 2000") == "OK 1 usable 100"
    expect send("lab", "LOOKS ann 1").lines()[2] == "800 900 0 115 - -"
  })
}

test "on two lines, a trial is lost if over half of its first second is" {
  with_server(() => {
    (text, lost_from, lost_to, verdict) = each(
      (two, 0, 504, "lost 87"),
      (two, 0, 500, "usable 87"),
      (row, 0, 504, "usable 87"),
      (two, 200, 800, "lost 85"),
    )
    begin_trial("ann", text)
    send_samples(stare(0, lost_from, "150 115"))
    send_samples(stare(lost_to, 4_100, "150 115"))
    expect send("lab", "END ann 4000") == "OK 1 {verdict}"
    expect send("lab", "LOOKS ann 1").ends_with("\n{lost_to} 4000 150 115 1 1")
    expect send("lab", "UNUSABLE")
      == if verdict.starts_with("lost") { "OK 1\nann 1 {verdict}" } else { "OK 0" }
  })
}

test "each trial is measured against its own text" {
  with_server(() => {
    // The first text may have as many words as the second, so that only their places differ.
    begin_trial("ann", each(row, grid("short_row", line_count: 1, per_line: 4)))
    add_text(two)
    send_samples(stare(0, 1_000, "350 115"))
    send_samples(stare(1_000, 1_500, "150 115"))
    send_samples(stare(1_500, 2_100, "150 175"))
    expect send("lab", "END ann 1000") == "OK 1 usable 100"
    expect send("lab", "BEGIN ann two 1000") == "OK 2"
    expect send("lab", "END ann 2000") == "OK 2 usable 100"
    expect send("lab", "WORDS ann 2") == """
      OK 4 usable 100
      1 fixated 500 500 1 0 w
      2 skipped - 0 0 0 w
      3 fixated 500 500 1 0 w
      4 unreached - 0 0 0 w
      """
  })
}

test "the trials that were too poorly tracked are listed, with the reason" {
  with_server(() => {
    begin_trial("ann", horse, start: 1_000)
    send_horse_reading()
    expect send("lab", "END ann 2500") == "OK 1 usable 92"
    expect send("lab", "BEGIN ann horse 3000") == "OK 2"
    send_samples(stare(3_000, 3_600, "900 700"))
    expect send("lab", "END ann 3500") == "OK 2 off_text 100"
    expect send("lab", "OPEN al annex 250") == "OK"
    expect send("lab", "BEGIN al horse 0") == "OK 1"
    expect send("lab", "END al 500") == "OK 1 lost 0"
    expect send("lab", "UNUSABLE") == "OK 2\nal 1 lost 0\nann 2 off_text 100"
  })
}

// ## Looks and words

test "two places 20 pixels apart are two looks, or one if the radius is 25" {
  (settings, looks, measure) = each(
    (List<Text>(), "OK 2\n0 200 130 115 1 1\n200 400 150 115 1 1", "fixated 400 400 2 0"),
    (["--radius=25"], "OK 1\n0 400 140 115 1 1", "fixated 400 400 1 0"),
  )
  with_server_settings(settings, () => {
    expect read_text("ann", [look("130 115"), look("150 115")]) == "OK 1 usable 100"
    expect send("lab", "LOOKS ann 1") == looks
    expect measures_of("ann")[0] == measure
  })
}

test "a trial that's mostly jumps is unsteady, though it has no gap" {
  with_server(() => {
    jumps = List.filled_by(20, i => look(if i % 2 == 0 { "250 115" } else { "450 115" }, 20))
    expect read_text("ann", words([1]) + jumps) == "OK 1 unsteady 100"
    expect send("lab", "GAPS ann 1") == "OK 0"
    expect send("lab", "LOOKS ann 1") == "OK 1\n0 200 150 115 1 1"
    expect measures_of("ann")[0] == "doubtful 200 200 1 0"
    expect measures_of("ann")[1..] == unfixated(7, "unknown")
    expect send("lab", "UNUSABLE") == "OK 1\nann 1 unsteady 100"
  })
}

test "a look in a wide space goes to a word only if it's within that word's height of it" {
  with_server(() => {
    request = "TEXT wide 2\n100 100 190 130 w\n260 100 350 130 w"
    wide = Passage { name: "wide", request, line_count: 1 }
    steps = [150, 200, 225, 245].map(x => look("{x} 115"))
    expect read_text("ann", steps, wide) == "OK 1 usable 100"
    expect send("lab", "LOOKS ann 1") == """
      OK 4
      0 200 150 115 1 1
      200 400 200 115 1 1
      400 600 225 115 1 -
      600 800 245 115 1 2
      """
    expect measures_of("ann") == ["fixated 400 400 2 0", read_once]
  })
}
