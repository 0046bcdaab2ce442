// Trials through crashes, a full disk, a shutdown and races.
import tasks
import server/scenarios { close, power_loss, send_sigterm, set_disk_fault, start, wait }
import ../main {
  add_text, begin_trial, horse, horse_report, log_in, send, send_horse_reading,
  send_on_new_connection, send_samples, stare, with_server,
}

with scenarios

// This runs many times, each with a different fault inside `simulate`: a crash, a power loss, a
// full disk or a failed sync, at each write and sync in turn.
test "whatever fails, a confirmed trial is kept, and another can be ended again" {
  with_server(() => {
    begin_trial("ann", horse, start: 1_000)
    send_horse_reading()
    reply = simulate(() => send("lab", "END ann 2500"))

    retry = send_on_new_connection("END ann 2500")
    words = send("new", "WORDS ann 1")
    if retry == "OK 1 usable 92" {
      expect words == horse_report
    } else {
      // The samples went with the process.
      expect retry == "OK 1 lost 0" and not reply.starts_with("OK")
      expect words.count(" unknown ") == 7
    }
  })
}

type Action = read_trial | lose_trial | next_volunteer | lose_power
type Actions = List<Action> where it.size <= 8

// `rows` is what TRIALS should list, and `looks` is what LOOKS should give for each.
data Sitting { rows: List<Text> = [], looks: List<Text> = [] }

// Every volunteer's clock starts at 0, so their trials have the same times.
test "every session keeps each of its trials, with that trial's own analysis" (actions: Actions) {
  with_server(() => {
    add_text(horse)
    expect send("lab", "OPEN v0 booth 250") == "OK"
    var sittings: List<Sitting> = [Sitting {}]
    for step, action in actions {
      if action is :next_volunteer {
        expect send("lab", "OPEN v{sittings.size} booth 250") == "OK"
        sittings.push(Sitting {})
      } else if action is :lose_power {
        power_loss()
        start([])
        close("lab")
        log_in("lab")
      } else {
        run_trial("v{sittings.size - 1}", edit sittings[sittings.size - 1], action, x: 110 + step)
      }
    }

    for index, sitting in sittings {
      expect send("lab", "TRIALS v{index}").lines()[1..].join("\n") == sitting.rows.join("\n")
      for trial, looks in sitting.looks {
        expect send("lab", "LOOKS v{index} {trial + 1}") == looks
      }
    }
  })
}

// The volunteer stares at `x`, on the first word, unless the tracker is silent.
fn run_trial(session: Str, edit sitting: Sitting, action: Action, x: Int) {
  number = sitting.rows.size + 1
  (from, to) = (1_000 * number, 1_000 * number + 300)
  is_tracked = action is :read_trial
  verdict = if is_tracked { "usable 100" } else { "lost 0" }
  expect send("lab", "BEGIN {session} horse {from}") == "OK {number}"
  if is_tracked { send_samples(stare(from, to + 4, "{x} 115")) }
  expect send("lab", "END {session} {to}") == "OK {number} {verdict}"
  sitting.rows.push("{number} horse {from} {to} {verdict}")
  sitting.looks.push(if is_tracked { "OK 1\n{from} {to} {x} 115 1 1" } else { "OK 0" })
}

test "a trial that's running outlasts a power failure, and the samples that it lost are a gap" {
  with_server(() => {
    begin_trial("ann", horse, start: 1_000)
    send_samples(stare(1_000, 1_200, "150 115"))
    power_loss()
    start([])
    send_samples(stare(1_400, 3_100, "350 115"))
    expect send_on_new_connection("END ann 3000") == "OK 1 usable 80"
    expect send("new", "WORDS ann 1").lines()[2] == "2 unknown - 0 0 0 horse"
  })
}

test "while the disk is full, a trial's samples wait for another try" {
  with_server(() => {
    begin_trial("ann", horse, start: 1_000)
    send_horse_reading()
    set_disk_fault(:full)
    expect send("lab", "END ann 2500").starts_with("ERR down")
    set_disk_fault(:ok)
    expect send_on_new_connection("END ann 2500") == "OK 1 usable 92"
  })
}

test "a shutdown goes on collecting for a trial that is ending" {
  with_server(() => {
    begin_trial("ann", horse, start: 1_000)
    (reply, _, _) = tasks.all(
      () => send("lab", "END ann 2500"),
      () => {
        wait(100ms)
        send_sigterm()
      },
      () => {
        wait(1s)
        send_horse_reading()
      },
    )
    expect reply == "OK 1 usable 92"
  })
}

test "when two clients send the same end marker at once, there's one trial" {
  with_server(() => {
    begin_trial("ann", horse, start: 1_000)
    send_horse_reading()
    for name in ["a", "b"] { log_in(name) }

    replies = simulate(only: [], () => tasks.map(["a", "b"], name => send(name, "END ann 2500")))
    expect replies == ["OK 1 usable 92", "OK 1 usable 92"]
    expect send("lab", "TRIALS ann") == "OK 1\n1 horse 1000 2500 usable 92"
  })
}

test "when a trial begins as another session opens on its tracker, only one succeeds" {
  with_server(() => {
    add_text(horse)
    expect send("lab", "OPEN ann booth 250") == "OK"
    log_in("other")
    (begun, opened) = simulate(only: [], () => {
      tasks.all(() => send("lab", "BEGIN ann horse 0"), () => send("other", "OPEN bo booth 250"))
    })

    expect (begun == "OK 1" and opened.starts_with("ERR running"))
      or (begun.starts_with("ERR closed") and opened == "OK")
  })
}
