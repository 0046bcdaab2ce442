// Handles one TCP connection. A write gets its reply only once it's safely on disk.
import cores
import error
import net
import tasks
import server/auth_throttle
import server/config
import server/listener
import server/rules
import ./ending
import ./feeds { Feeds }
import ./layout { Layout }
import ./looks { Radius }
import ./protocol { RegionsHeading, Request }
import ./regions { Definition }
import ./rejection { Rejection }
import ./reports { Query }
import ./state { database }
import ./timing
import ./units { Name }

const max_line_size = 512

pub const options: listener.Options = listener.Options {
  idle_timeout: 1h,  // The experiment is silent while a volunteer takes a break.
  read_timeout: 30s,
  request_read_timeout: 30s,
  shutdown_timeout: 5s,
  limits: tasks.Limits { cpu: :per_slice(60s) },  // The largest trial takes seconds to analyze.
}

// `people` may connect, and `trackers` may only send samples.
pub data Setup { people: config.Tokens, trackers: config.Tokens, radius: Radius }

pub fn handle_connection(edit connection: listener.Connection, setup: Setup) {
  if not read_login(edit connection, setup.people) { return connection.send(refusal(:login)) }
  connection.send("OK\n")

  loop {
    connection.mark_idle()  // A shutdown doesn't wait for a connection that is between requests.
    line = connection.read_line(max_line_size)
    reply = respond(edit connection, setup, protocol.parse_request(line)) catch e {
      match e {
        // The client may be speaking another protocol, so its later lines mustn't run as commands.
        Rejection(:unknown) => return connection.send(refusal(:unknown))
        Rejection(reason) => refusal(reason)
        listener.EndReason(reason) => fail reason
        error.Error(failure) => {
          Log.line("can't save a change: {failure}")
          return connection.send("ERR down it may not have been saved, so send it again\n")
        }
      }
    }

    connection.send(reply)
  }
}

// The protocol has no message for the end of a connection.
pub fn send_goodbye(_socket: net.Conn, _reason: listener.EndReason) {}

fn read_login(edit connection: listener.Connection, tokens: config.Tokens) -> Bool {
  token = protocol.parse_login(connection.read_line(max_line_size)) else return false
  auth_throttle.verify_token_text(connection.socket, token, tokens) is :valid(_)
}

fn refusal(reason: Rejection) -> Text { "ERR {reason.word()} {reason.explanation}\n" }

fn respond(edit connection: listener.Connection, setup: Setup, request: Request) -> Text {
  match request {
    :text(name, word_count) => add_text(edit connection, name, word_count)
    :regions(heading) => define_regions(edit connection, heading)
    :open(session, tracker, rate, is_named) => {
      if not setup.trackers.has(tracker) { fail Rejection.missing }
      database.change(rules.no_caller(), (state, _) => {
        state.open_session(session, tracker, rate, is_named)
      })

      "OK\n"
    }
    :begin(session, trial) => {
      number = database.change(rules.no_caller(), (state, _) => state.begin_trial(session, trial))
      "OK {number}\n"
    }
    :end(session, time) => {
      connection.flush()
      number = ending.end_trial(session, time, setup.radius)
      "OK {number} {reports.show_quality(database.state().quality(session, number))}\n"
    }
    :status(session) => report_status(session)
    :query(query) => answer(edit connection, query)
  }
}

// Every line is read before any is parsed, so that a bad one doesn't leave the rest unread.
fn read_lines(edit connection: listener.Connection, count: Size) -> List<List<u8>> {
  var lines = List<List<u8>>()
  for _ in 0..count { lines.push(connection.read_line(max_line_size)) }

  lines
}

fn add_text(edit connection: listener.Connection, name: Name, word_count: Size) -> Text {
  lines = read_lines(edit connection, word_count)
  text = Layout(lines.map(line => protocol.parse_word(line)))
  database.change(rules.no_caller(), (state, _) => state.add_text(name, text))
  "OK {text.lines.size}\n"
}

fn define_regions(edit connection: listener.Connection, heading: RegionsHeading) -> Text {
  RegionsHeading { study, text, item, condition, count } = heading
  lines = read_lines(edit connection, count)
  definition = Definition(item, condition, lines.map(line => protocol.parse_region(line)))
  database.change(rules.no_caller(), (state, _) => state.define_regions(study, text, definition))
  "OK {count}\n"
}

fn answer(edit connection: listener.Connection, query: Query) -> Text {
  state = database.state()
  if query is not (:table(_) | :means(_)) { return reports.answer(state, query) }

  // A study can take seconds to measure. This work is paused regularly, so that datagrams are still
  // received meanwhile.
  connection.flush()
  cores.compute(() => reports.answer(state, query)) else fail listener.EndReason.aborted
}

fn report_status(name: Name) -> Text {
  status = Feeds.status(database.state().session(name).tracker, name)
  "OK {status.sample_count} {status.latest.map(time => timing.show(time)) else "-"}\n"
}
