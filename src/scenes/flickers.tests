// Gaps of 10 ms or less.
import server/scenarios
import ../main {
  look, measures_of, read_once, read_text, reread, send, short_sweep, Step, two, unfixated,
  with_server, words,
}

with scenarios

// The samples in the ranges, which include both ends, have this position or are missing.
fn overwrite(steps: [Step], ranges: [(Int, Int)], position: Text?) -> List<Step> {
  positions = steps.flat_map(step => List.filled(step.duration / 2, step.position))
  List.filled_by(positions.size, i => {
    is_in_range = ranges.any(((from, to)) => from <= 2 * i <= to)
    Step { duration: 2, position: if is_in_range { position } else { positions[i] } }
  })
}

fn lose(steps: [Step], ranges: [(Int, Int)], is_eyeless: Bool = false) -> List<Step> {
  overwrite(steps, ranges, if is_eyeless { ". ." } else { none })
}

fn with_spike(steps: [Step], time: Int, position: Text) -> List<Step> {
  overwrite(steps, [(time, time)], position)
}

test "a flicker doesn't hide that a sweep fell short, but a longer gap does" {
  with_server(() => {
    expect read_text("gus", lose(short_sweep, [(460, 462)]), two) == "OK 1 usable 99"
    expect send("lab", "GAPS gus 1") == "OK 1\n460 464 lost"
    expect send("lab", "LOOKS gus 1").lines()[3] == "400 520 220 175 2 -"
    expect measures_of("gus") == [read_once, read_once, read_once, read_once]

    expect read_text("hal", lose(short_sweep, [(460, 470)]), two) == "OK 1 usable 98"
    expect measures_of("hal")[2..] == ["unknown - 200 1 1", "doubtful 120 320 2 1"]
  })
}

// The words of someone who reads 1, 2, 1 and 4.
fn measures_with(third: Str) -> List<Text> {
  seen: List<Text> = [reread, read_once, "{third} - 0 0 0", read_once]
  seen + unfixated(4, "unreached")
}

test "a flicker is still a gap, but doesn't make a word or its region unknown" {
  with_server(() => {
    steps = words([1, 2, 1, 4])
    expect read_text("ann", lose(steps, [(500, 502)])) == "OK 1 usable 99"
    expect send("lab", "GAPS ann 1") == "OK 1\n500 504 lost"
    expect measures_of("ann") == measures_with(third: "skipped")

    expect read_text("bob", lose(steps, [(500, 508)], is_eyeless: true)) == "OK 1 usable 98"
    expect send("lab", "GAPS bob 1") == "OK 1\n500 510 lost"
    expect measures_of("bob") == measures_with(third: "skipped")

    expect read_text("cy", lose(steps, [(500, 510)], is_eyeless: true)) == "OK 1 usable 98"
    expect send("lab", "GAPS cy 1") == "OK 1\n500 512 lost"
    expect measures_of("cy") == measures_with(third: "unknown")

    expect read_text("di", lose(steps, [(480, 488), (500, 508)])) == "OK 1 usable 97"
    expect send("lab", "GAPS di 1") == "OK 2\n480 490 lost\n500 510 lost"
    expect measures_of("di") == measures_with(third: "skipped")

    expect read_text("ed", lose(steps[..3], [(500, 502)])) == "OK 1 usable 99"
    expect measures_of("ed")[2..] == unfixated(6, "unreached")

    expect read_text("fay", lose(steps[..3], [(596, 598)])) == "OK 1 usable 99"
    expect send("lab", "GAPS fay 1") == "OK 1\n596 600 lost"
    expect measures_of("fay")[2..] == unfixated(6, "unknown")

    expect send("lab", "REGIONS f row i1 hard 1\n3 3 verb") == "OK 1"
    expect send("lab", "TABLE f") == """
      OK 6
      ann 1 i1 hard usable verb skipped - - - - 0 0
      bob 1 i1 hard usable verb skipped - - - - 0 0
      cy 1 i1 hard usable verb unknown - - - - 0 0
      di 1 i1 hard usable verb skipped - - - - 0 0
      ed 1 i1 hard usable verb unreached - - - - 0 0
      fay 1 i1 hard usable verb unknown - - - - 0 0
      """
    expect send("lab", "MEANS f") == "OK 1\nhard verb 0 3 - 0 - 0"
  })
}

test "a word or a region that was passed in a flicker isn't called skipped" {
  with_server(() => {
    (loss, is_eyeless) = (each((598, 598), (600, 608)), each(false, true))
    _ = read_text("ann", lose(words([1, 2, 1, 5]), [loss], is_eyeless))
    expect measures_of("ann")[2..4] == unfixated(2, "unknown")
    expect send("lab", "REGIONS f row i1 hard 1\n3 4 verb") == "OK 1"
    expect send("lab", "TABLE f") == "OK 1\nann 1 i1 hard usable verb unknown - - - - 0 0"
  })
}

test "a spike just before a flicker doesn't split a look" {
  with_server(() => {
    is_eyeless = each(false, true)
    steps = lose(with_spike(short_sweep, 460, "220 200"), [(462, 462)], is_eyeless)
    expect read_text("ann", steps, two) == "OK 1 usable 99"
    expect send("lab", "GAPS ann 1") == "OK 1\n462 464 lost"
    expect send("lab", "LOOKS ann 1").lines()[3] == "400 520 220 175 2 -"
    expect measures_of("ann") == [read_once, read_once, read_once, read_once]
  })
}

test "a spike just before a flicker doesn't hide a brief look" {
  with_server(() => {
    is_eyeless = each(false, true)
    reading = words([1, 2]) + [look("350 115", 90)] + words([2, 4])
    steps = lose(with_spike(reading, 444, "350 140"), [(446, 446)], is_eyeless)
    expect read_text("ann", steps) == "OK 1 usable 99"
    expect send("lab", "GAPS ann 1") == "OK 1\n446 448 lost"
    expect measures_of("ann")[1..3] == [reread, "fixated 90 90 1 0"]
  })
}

test "flickers alone can make a trial lost" {
  with_server(() => {
    losses = List.filled_by(30, i => (20 * i + 4, 20 * i + 12))
    expect read_text("ann", lose(words([1, 2, 3]), losses)) == "OK 1 lost 50"
    expect send("lab", "GAPS ann 1").starts_with("OK 30\n4 14 lost\n")
  })
}
