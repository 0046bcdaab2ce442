// Receives the trackers' datagrams. It never replies, so a forged sender can't be flooded.
import net
import tasks
import server/auth
import server/config
import ./feeds { Feeds }
import ./samples
import ./state { database, State }
import ./units { Name }

const max_datagram_size = 65_535

// Runs until it's canceled.
pub fn collect(socket: net.Socket, trackers: config.Tokens) {
  var bytes = List<u8>()
  bytes.reserve(max_datagram_size + 1)
  loop {
    bytes.clear()
    match Udp.receive(socket, edit bytes, max_datagram_size) {
      :ok(_, _) => file_datagram(bytes, trackers)
      :refused | :timed_out => {}
      :canceled => return
      :closed | :malformed => {
        // Carrying on would let the lab run whole sessions with no gaze.
        Log.line("the trackers' socket failed")
        tasks.quit(1)
      }
    }
  }
}

// Drops the datagram unless it's from a known tracker, and for the session that's open there.
fn file_datagram(bytes: [u8], trackers: config.Tokens) {
  // **Rule 5.** Samples are filed under the tracker whose token they bore, and its open session.
  // **Rule 7.** They bore that session's name too, unless they bore none and it isn't a named
  // session.
  claim before Feeds.add(sender, name, _, filed, _) {
    last samples.parse_datagram(bytes) returned some(parsed)
      and filed == parsed.samples
      and last auth.verify_token_text(token, trackers) returned some(verified)
      and verified.subject == sender
      and last State.session_on(saved, sender) returned some(open)
      and open == name
      and (parsed.heading.bytes == token.bytes + [' '] + name.bytes
        or (parsed.heading == token and saved.sessions.row(name)?.is_named == false))
  }

  datagram = samples.parse_datagram(bytes) else return
  (tracker, named_session) = identify(datagram.heading, trackers) else return
  state = database.state()
  session = state.session_on(tracker) else return
  (rate, is_named) = state.sessions.read(session, it => (it.rate, it.is_named))
    else panic("sessions are never removed")
  is_welcome = if named_session is some(name) { name == session } else { not is_named }
  if is_welcome {
    Feeds.add(tracker, session, rate, datagram.samples, is_named)
  }
}

// Returns the tracker whose token is in the heading, and the session that it names, if any. A token
// may have spaces of its own, so the whole heading is tried first.
fn identify(heading: Str, trackers: config.Tokens) -> (Name, Str?)? {
  if tracker_with(heading, trackers) is some(tracker) { return (tracker, none) }
  (token, session) = heading.cut_last(' ')
  name = try session
  (try tracker_with(token, trackers), name)
}

fn tracker_with(token: Str, trackers: config.Tokens) -> Name? {
  Name.of((try auth.verify_token_text(token, trackers)).subject)
}
