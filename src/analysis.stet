// Turns a trial's samples into what researchers read. Nothing here waits or saves.
import ./looks { Look, Radius }
import ./recording { Gap, Recording }

pub data Analysis { looks: List<Look>, gaps: List<Gap> }

pub fn analyze(recording: Recording, radius: Radius) -> Analysis {
  Analysis { looks: looks.find(recording, radius), gaps: recording.gaps() }
}
