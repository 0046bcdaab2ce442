// Looks and gaps for tests.
import ./looks { Look }
import ./placing { Placed }
import ./recording { Gap }
import ./samples { Point }
import ./timing { ms, Span }

// The times are in milliseconds.
pub fn span_of(start: Int, end: Int) -> Span { Span { start: start * ms, end: end * ms } }

pub fn lost(start: Int, end: Int) -> Gap { Gap { span: span_of(start, end), kind: :lost } }

// A look at each point in turn. One begins every `pace` ms, and they all last as long.
pub fn looks_at(points: [Point], pace: Int, duration: Int, first_at: Int = 0) -> List<Look> {
  List.filled_by(points.size, i => {
    start = first_at + pace * i
    Look { span: span_of(start, start + duration), at: points[i] }
  })
}

// A look whose position no longer matters, since it has been placed.
pub fn look_on(word: Size?, span: Span, line: Size? = 0) -> Placed {
  Placed { look: Look { span, at: Point { x: 0, y: 0 } }, line, word }
}

// Look i is on `words[i]`, from 250 * i ms for 200 ms. They're all on the first line.
pub fn looks_on(words: [Size?]) -> List<Placed> {
  List.filled_by(words.size, i => look_on(words[i], span_of(250 * i, 250 * i + 200)))
}
