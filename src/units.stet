// Names and positions. Each one's range is part of its type, so it's checked once, where it's read.

pub type Name = Text where is_name(it)

fn is_name(text: Str) -> Bool {
  1 <= text.size <= 64
    and text.bytes.all(c => c is 'a'..='z' | 'A'..='Z' | '0'..='9' | '-' | '_' | '.')
}

// A screen coordinate, from the top left corner. Gaze can fall outside the screen.
pub type Pixel = Int where -100_000 <= it <= 100_000

// Reads a coordinate, and rounds it to a whole pixel.
pub fn parse_pixel(text: Str) -> Pixel? { Pixel.of(try (try text.to_float()).round().to_int()) }

expect parse_pixel("511.6") == 512 and parse_pixel("-3") == -3
expect parse_pixel(each("", "nan", "1e8", "left")) is none
