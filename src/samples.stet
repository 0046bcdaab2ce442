// What a tracker sends: datagrams with a heading on the first line, and a sample on each other.
import ./timing { Time }
import ./units { Pixel }

const lowest_i16 = -32_768

pub data Point { x: Pixel, y: Pixel }

// `gaze` is none if the tracker couldn't see the eye.
pub data Sample { time: Time, gaze: Point? }

// The heading is the tracker's token, perhaps with a space and a session's name after it.
pub data Datagram { heading: Text, samples: List<Sample> }

// A line that can't be read is left out, so it counts as lost tracking like any missing sample.
pub fn parse_datagram(bytes: [u8]) -> Datagram? {
  // **Rule 3.** What a tracker sends in place of a position is never taken for one.
  claim if result is some(datagram) {
    every sample in datagram.samples {
      if sample.gaze is some(Point { x, y }) {
        (x != 0 or y != 0) and x != -32_768 and y != -32_768
      }
    }
  }

  text = bytes.utf8_lossy()
  (heading, rest) = text.cut('\n')
  Datagram { heading: heading.trim(), samples: (try rest).lines().filter_map(parse_sample) }
}

// Reads "TIME X Y". Trackers mark a lost eye in many ways, such as ".", "nan" or 1e8, so anything
// that isn't a position means that.
fn parse_sample(line: Str) -> Sample? {
  [time, x, y] = line.words().list()[..] else return none
  Sample { time: try timing.parse(time), gaze: parse_point(x, y) }
}

// Some trackers mark a lost eye with "0 0", or with the lowest number that fits in 16 bits.
fn parse_point(x_text: Str, y_text: Str) -> Point? {
  (x, y) = (try units.parse_pixel(x_text), try units.parse_pixel(y_text))
  if (x == 0 and y == 0) or x == lowest_i16 or y == lowest_i16 { return none }
  Point { x, y }
}

test "a datagram's samples are read, whether or not they have a position" {
  datagram = parse_datagram("key\r\n4 10.4 -2\r\n8 . .\nnonsense\n12.5 1e8 7\n16 10")
  expect datagram == Datagram {
    heading: "key",
    samples: [
      Sample { time: 4_000, gaze: Point { x: 10, y: -2 } },
      Sample { time: 8_000, gaze: none },
      Sample { time: 12_500, gaze: none },
    ],
  }
}

test "a lost eye is read as one however it's written, and every position near it is kept" {
  near = [-32_769, -32_768, -32_767, -1, 0, 1, 115, 32_768]
  (x, y, error) = (each(near), each(near), each(-0.4, 0.0, 0.4))
  places = if error == 0.0 { each(0, 3) } else { 1 }
  line = "4 {(F64(x) + error).to_fixed(places)} {(F64(y) - error).to_fixed(places)}"
  is_lost = (x, y) == (0, 0) or [x, y].has(-32_768)
  expect parse_sample(line)
    == Sample { time: 4_000, gaze: if is_lost { none } else { Point { x, y } } }
}

test "a line that isn't UTF-8 costs the others nothing" {
  bytes = concat(["key\n# caf", [u8(0xE9)], "\n4 10 20"])
  expect parse_datagram(bytes)?.samples == [Sample { time: 4_000, gaze: Point { x: 10, y: 20 } }]
}

test "no datagram makes the parser panic" (bytes: List<u8>) { _ = parse_datagram(bytes) }
