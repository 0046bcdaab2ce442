// Turns a trial's samples into what researchers read. Nothing here waits or saves.
import ./layout { Layout }
import ./looks { Radius }
import ./placing { Placed }
import ./recording { Gap, Recording }

pub data Analysis { looks: List<Placed>, gaps: List<Gap> }

pub fn analyze(layout: Layout, recording: Recording, radius: Radius) -> Analysis {
  Analysis {
    looks: placing.place(layout, recording.trial, looks.find(recording, radius)),
    gaps: recording.gaps(),
  }
}
