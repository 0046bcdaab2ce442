// Sessions that take only the datagrams that name them.
import tasks
import server/scenarios { power_loss, start }
import ../main {
  begin_trial, send, send_on_new_connection, send_samples, send_samples_for, stare, with_server,
}

with scenarios

// Bob's trial is running, and Ann's session was the last.
fn send_under_each_name() {
  send_samples_for("ann", stare(1_000, 1_200, "750 115"))
  send_samples(stare(1_200, 1_400, "750 115"))
  send_samples_for("bob", stare(1_400, 3_100, "150 115"))
}

test "a named session takes only datagrams that name it, even after a power failure" {
  with_server(() => {
    expect send("lab", "OPEN ann booth 250 named") == "OK"
    begin_trial("bob", start: 1_000, is_named: true)
    if each(false, true) {
      power_loss()
      start([])
    }

    send_under_each_name()
    expect send_on_new_connection("END bob 3000") == "OK 1 usable 80"
    expect send("new", "LOOKS bob 1") == "OK 1\n1400 3000 150 115 1 1"
  })
}

test "a session that isn't named takes datagrams that name it, and those that name none" {
  with_server(() => {
    expect send("lab", "OPEN ann booth 250 named") == "OK"
    begin_trial("bob", start: 1_000)
    send_under_each_name()
    expect send("lab", "END bob 3000") == "OK 1 usable 90"
    expect send("lab", "LOOKS bob 1") == "OK 2\n1200 1400 750 115 1 7\n1400 3000 150 115 1 1"
  })
}

test "a datagram that arrives as the next named session opens is never that session's" {
  with_server(() => {
    expect send("lab", "OPEN ann booth 250 named") == "OK"
    (opened, _) = simulate(only: [], () => {
      tasks.all(
        () => send("lab", "OPEN bob booth 250 named"),
        () => send_samples_for("ann", stare(0, 100, "750 115")),
      )
    })

    expect opened == "OK" and send("lab", "STATUS bob") == "OK 0 -"
  })
}

// Sends a datagram for each stretch of time, under the session's name.
fn send_stretches(session: Str, stretches: [(Int, Int)]) {
  for (from, to) in stretches { send_samples_for(session, stare(from, to, "150 115")) }
}

test "a late datagram finds its place in a long hole" {
  with_server(() => {
    begin_trial("ann", is_named: true)
    send_stretches("ann", [(0, 4_000), (6_000, 9_000), (4_400, 4_600), (9_000, 10_100)])
    expect send("lab", "END ann 10000") == "OK 1 usable 82"
    expect send("lab", "GAPS ann 1") == "OK 2\n4000 4400 lost\n4600 6000 lost"

    begin_trial("bob", is_named: true)
    send_stretches("bob", [(0, 1_000), (2_500, 4_000), (1_000, 2_500), (4_000, 5_200)])
    expect send("lab", "END bob 5000") == "OK 1 usable 100"
  })
}

test "a named session's clock can restart, and the next can be sent the same samples" {
  with_server(() => {
    for name in ["ann", "bob"] {
      begin_trial(name, is_named: true)
      if name == "ann" { send_samples_for(name, stare(0, 1_000, "750 115")) }
      send_stretches(name, [(0, 2_100)])
      expect send("lab", "END {name} 2000") == "OK 1 usable 100"
      expect send("lab", "LOOKS {name} 1") == "OK 1\n0 2000 150 115 1 1"
    }
  })
}

test "a repeated datagram changes the time in STATUS only if its session isn't named" {
  with_server(() => {
    (request, status) =
      each(("OPEN ann booth 500 named", "OK 100 198"), ("OPEN ann booth 500", "OK 100 98"))
    expect send("lab", request) == "OK"
    for first in [0, 100, 0] {
      send_samples_for("ann", stare(first, first + 100, "150 115", period: 2))
    }

    expect send("lab", "STATUS ann") == status
  })
}

// A 2,000 Hz tracker's two samples for each whole millisecond, up to and including `last`.
fn pairs_until(last: Int, x: Int = 150) -> List<Text> {
  List.filled_by(2 * (last + 1), i => "{i / 2} {x + i % 2} 115")
}

fn send_each(datagrams: [Text]) {
  for datagram in datagrams { send_samples_for("ann", datagram) }
}

fn in_fives(samples: [Text]) -> List<Text> { samples.chunks(5).map(five => five.join("\n")) }

test "repeats of samples that share their times aren't taken for a restart" {
  with_server(() => {
    begin_trial("ann", rate: 1_000, is_named: true)
    datagrams = in_fives(pairs_until(4_000))
    send_each(datagrams + datagrams.last_items(250).reversed())
    expect send("lab", "STATUS ann") == "OK 4001 4000"
    expect send("lab", "END ann 4000") == "OK 1 usable 100"
  })
}

test "samples that share their times and come a little late aren't taken for a restart" {
  with_server(() => {
    begin_trial("ann", rate: 1_000, is_named: true)
    send_each(pairs_until(3_900))
    for x in [150, 151] { send_each(List.filled_by(100, i => "{3_901 + i} {x} 115")) }
    expect send("lab", "STATUS ann") == "OK 4001 4000"
    expect send("lab", "END ann 4000") == "OK 1 usable 100"
  })
}

test "after a wild time, late samples that share their times aren't taken for a restart" {
  with_server(() => {
    begin_trial("ann", rate: 1_000, is_named: true)
    var samples = pairs_until(4_000)
    for time in 1_020..=3_480 by 20 { samples.swap(2 * time + 1, 2 * time + 2) }
    samples.insert(2 * 1_000, "99999 150 115")
    send_each(samples)
    expect send("lab", "END ann 4000") == "OK 1 usable 100"
    expect send("lab", "GAPS ann 1") == "OK 0"
  })
}

test "a restart is noticed though the tracker's samples share their times" {
  with_server(() => {
    begin_trial("ann", rate: 1_000, is_named: true)
    send_each(in_fives(pairs_until(1_000, x: 750) + pairs_until(2_100)))
    expect send("lab", "END ann 2000") == "OK 1 usable 100"
    expect send("lab", "LOOKS ann 1") == "OK 1\n0 2000 150 115 1 1"
  })
}
