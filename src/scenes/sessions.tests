// Opening sessions, and which samples reach their trials.
import tasks
import server/scenarios { wait }
import ../main {
  add_text, annex_token, begin_trial, horse, lab_token, log_in, send, send_samples,
  send_samples_for, stare, with_server,
}

with scenarios

test "a tracker has one session at a time" {
  with_server(() => {
    begin_trial("ann", horse, start: 1_000)
    expect send("lab", "OPEN ann booth 250") == "OK"
    expect send("lab", "OPEN bo attic 250").starts_with("ERR missing")
    expect send("lab", "OPEN ann booth 500").starts_with("ERR exists")
    expect send("lab", "OPEN bo booth 250").starts_with("ERR running")
    expect send("lab", "END ann 2000.5") == "OK 1 lost 0"
    expect send("lab", "OPEN bo booth 500") == "OK"
    expect send("lab", "BEGIN ann horse 3000").starts_with("ERR closed")
    expect send("lab", "OPEN ann booth 250").starts_with("ERR closed")
    expect send("lab", "BEGIN bo pony 0").starts_with("ERR missing")
    expect send("lab", "BEGIN bo horse 0") == "OK 1"
    expect send("lab", "SESSIONS") == "OK 2\nann booth 250 1 idle\nbo booth 500 0 running"
    expect send("lab", "TRIALS ann") == "OK 1\n1 horse 1000 2000.5 lost 0"
  })
}

test "a session can be opened again only as it was, named or not" {
  with_server(() => {
    (request, changed) = each(
      ("OPEN ann booth 250 named", "OPEN ann booth 250"),
      ("OPEN ann booth 250", "OPEN ann booth 250 named"),
    )
    expect send("lab", "OPEN ann booth 250 other").starts_with("ERR bad")
    expect send("lab", request) == "OK"
    expect send("lab", changed).starts_with("ERR exists")
    expect send("lab", request) == "OK"
    expect send("lab", "SESSIONS") == "OK 1\nann booth 250 0 idle"
  })
}

test "when two clients end a trial at different times, only one succeeds" {
  with_server(() => {
    begin_trial("ann", horse, start: 1_000)
    for name in ["2000", "2100"] { log_in(name) }
    replies =
      simulate(only: [], () => tasks.map(["2000", "2100"], end => send(end, "END ann {end}")))
    expect replies.count(reply => reply.starts_with("OK 1")) == 1
    expect replies.count(reply => reply.starts_with("ERR idle")) == 1
    expect send("lab", "SESSIONS") == "OK 1\nann booth 250 1 idle"
  })
}

// ## Samples

test "samples are kept only from the session's own tracker, once it's open" {
  with_server(() => {
    send_samples("0 10 10")
    begin_trial("ann", horse, start: 1_000)
    send_samples("4 10 10", token: each(annex_token, lab_token, ""))
    expect send("lab", "STATUS ann") == "OK 0 -"
    send_samples("8 10 10\n12.5 . .")
    expect send("lab", "STATUS ann") == "OK 2 12.5"
  })
}

test "a datagram that names a session is kept only if that one is open on its tracker" {
  with_server(() => {
    for request in ["OPEN ann booth 250", "OPEN bob booth 250", "OPEN cy annex 250"] {
      expect send("lab", request) == "OK"
    }

    send_samples_for(each("ann", "cy", "bo", "Bob", "bob bob", "b/b"), "4 10 10")
    send_samples("4 10 10", token: each("{annex_token} bob", "{lab_token} bob", "bob"))
    expect send("lab", "STATUS bob") == "OK 0 -" and send("lab", "STATUS cy") == "OK 0 -"
    send_samples_for(each("bob", "bob\r"), "8 10 10")
    expect send("lab", "STATUS bob") == "OK 1 8"
  })
}

test "a token may have spaces in it, with or without a session's name after it" {
  with_server(() => {
    expect send("lab", "OPEN cy annex 250") == "OK"
    send_samples("4 10 10", token: each(annex_token, "{annex_token} cy"))
    expect send("lab", "STATUS cy") == "OK 1 4"
  })
}

test "blinks and missing datagrams are listed as gaps" {
  with_server(() => {
    begin_trial("ann", horse, start: 1_000)
    send_samples(stare(1_400, 1_600, "150 115"))
    send_samples(stare(900, 1_100, "150 115") + stare(1_100, 1_200, ". ."))
    send_samples(stare(1_200, 1_300, "150 115"))
    expect send("lab", "GAPS ann 1").starts_with("ERR missing")
    expect send("lab", "END ann 1500") == "OK 1 lost 60"
    expect send("lab", "GAPS ann 1") == "OK 2\n1100 1200 blink\n1300 1400 lost"
  })
}

test "an end marker waits for the samples that it overtook" {
  with_server(() => {
    begin_trial("ann", horse, start: 1_000)
    (reply, _) = tasks.all(
      () => send("lab", "END ann 1500"),
      () => {
        wait(1s)
        send_samples(stare(1_000, 1_600, "150 115"))
      },
    )
    expect reply.starts_with("OK 1")
    expect send("lab", "GAPS ann 1") == "OK 0"
  })
}

test "after the tracker's clock is reset, the next volunteer gets none of the last one's gaze" {
  with_server(() => {
    begin_trial("ann", horse, start: 1_000)
    send_samples(stare(1_000, 1_600, "150 115"))
    expect send("lab", "END ann 1500").starts_with("OK 1")
    expect send("lab", "OPEN bo booth 250") == "OK"
    expect send("lab", "BEGIN bo horse 1000") == "OK 1"
    if each(false, true) { send_samples(stare(1_500, 1_600, "150 115")) }
    expect send("lab", "END bo 1500").starts_with("OK 1")
    expect send("lab", "GAPS bo 1") == "OK 1\n1000 1500 lost"
  })
}

test "samples from before the clock restarted aren't in the next volunteer's trial" {
  with_server(() => {
    add_text(horse)
    expect send("lab", "OPEN bo booth 250") == "OK"
    send_samples(stare(5_000, 6_000, "150 115"))
    wait(each(0s, 1s, 3s))
    expect send("lab", "BEGIN bo horse 4500") == "OK 1"
    send_samples(stare(each(0, 4_500), 7_100, "350 115"))
    expect send("lab", "END bo 7000") == "OK 1 usable 100"
    expect send("lab", "LOOKS bo 1") == "OK 1\n4500 7000 350 115 1 3"
  })
}

test "a repeat from a clock that restarted before a session opened isn't in that session's trial" {
  with_server(() => {
    add_text(horse)
    expect send("lab", "OPEN ann booth 250") == "OK"
    send_samples(stare(0, 2_000, "150 115"))
    send_samples(stare(0, 400, "350 115"))
    expect send("lab", "OPEN bo booth 250") == "OK"
    expect send("lab", "BEGIN bo horse 1000") == "OK 1"
    send_samples(stare(400, 1_500, "350 115"))
    send_samples(stare(1_600, 1_680, "150 115"))
    send_samples(stare(1_500, 2_100, "350 115"))
    expect send("lab", "END bo 2000") == "OK 1 usable 100"
    expect send("lab", "LOOKS bo 1") == "OK 1\n1000 2000 350 115 1 3"
  })
}

test "a repeat of the last volunteer's gaze is ignored, even as the next session's first datagram" {
  with_server(() => {
    expect send("lab", "OPEN ann booth 250") == "OK"
    send_samples(stare(0, 1_000, "750 115"))
    send_samples(stare(1_000, 1_400, "750 115"))
    begin_trial("bob", start: 1_000)
    send_samples(stare(1_000, 1_400, "750 115"))
    send_samples(stare(1_400, 3_100, "150 115"))
    expect send("lab", "END bob 3000") == "OK 1 usable 80"
    expect send("lab", "LOOKS bob 1") == "OK 1\n1400 3000 150 115 1 1"
  })
}

test "an early datagram that's repeated or late, after a silence, costs the trial nothing" {
  with_server(() => {
    begin_trial("ann", horse, start: 1_000)
    early = stare(1_000, 1_200, "150 115")
    if each(true, false) { send_samples(early) }
    send_samples(stare(1_200, 5_000, "150 115"))
    wait(2_100ms)
    send_samples(early)
    expect send("lab", "END ann 5000") == "OK 1 usable 100"
  })
}

test "a look that goes on into the next trial is cut at the marker" {
  with_server(() => {
    begin_trial("ann", horse, start: 1_000)
    send_samples(stare(1_000, 1_600, "150 115"))
    expect send("lab", "END ann 1202").starts_with("OK 1")
    expect send("lab", "BEGIN ann horse 1202") == "OK 2"
    expect send("lab", "END ann 1500").starts_with("OK 2")
    expect send("lab", "LOOKS ann 1") == "OK 1\n1000 1202 150 115 1 1"
    expect send("lab", "LOOKS ann 2") == "OK 1\n1202 1500 150 115 1 1"
  })
}
