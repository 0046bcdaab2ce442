// Decides where in the text each look was.
import ./drift
import ./layout { Layout }
import ./looks { Look }

pub data Placed { look: Look, line: Size? }

pub fn place(layout: Layout, looks: [Look]) -> List<Placed> {
  lines = drift.assign_lines(layout, looks.map(look => look.at))
  List.filled_by(looks.size, i => Placed { look: looks[i], line: lines[i].line })
}
