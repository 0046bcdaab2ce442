// Turns a trial's samples into what researchers read. Nothing here waits or saves.
import ./recording { Gap, Recording }

pub data Analysis { gaps: List<Gap> }

pub fn analyze(recording: Recording) -> Analysis { Analysis { gaps: recording.gaps() } }
