// Why a request was rejected. The client gets "ERR", a word and its explanation.
pub table Rejection | explanation: Str {
  unknown           | "there's no such command"
  bad               | "an argument is missing, extra, malformed or out of range"
  layout            | "the words aren't in reading order, or they overlap"
  exists            | "that name is already used for something different"
  full              | "there's no room for more of these"
  login             | "begin with LOGIN and a valid token"
  missing           | "there's no such tracker, text, session or ended trial"
  missing_study     | "no text has been put in that study"
  running           | "a trial is running on that tracker, so end it first"
  idle              | "no such trial is running"
  order             | "that time is too early, so if the clock was reset, open a new session"
  closed            | "a later session has taken over the tracker"
}

pub fn Rejection.word(self) -> Str {
  if self is :missing_study { "missing" } else { @name }
}
