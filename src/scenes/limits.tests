// Limits that README.md warns of. If one is lifted, its warning should go too.
import server/scenarios
import ../main {
  begin_trial, lab_token, look, measures_of, read_once, read_text, reread, send, with_server,
  with_server_settings, words,
}

with scenarios

const skipped_then_read = "skipped - 200 1 1"

test "a small move onto the next word, while waiting for the text, makes those before skipped" {
  with_server(() => {
    (x, first_three) = each((505, skipped_then_read), (465, read_once))
    waiting = [look("485 115"), look("{x} 115")]
    expect read_text("ann", waiting + words([1, 2, 3, 4, 5])) == "OK 1 usable 100"
    expect measures_of("ann")[..3] == List<Text>.filled(3, first_three)
  })
}

test "where the eye happened to be counts as reading, if a look off the text came first" {
  with_server(() => {
    steps = [look("450 400", 60)] + words([4, 1, 2, 3, 4])
    expect read_text("ann", steps) == "OK 1 usable 100"
    expect measures_of("ann")[..4] == List<Text>.filled(3, skipped_then_read) + [reread]
  })
}

test "noise can shorten a first pass that's still fixated, in a usable trial" {
  with_server(() => {
    noise = look("350 140", 4)
    third = [look("350 115", 48), noise, look("350 115", 96), noise, look("350 115", 48)]
    expect read_text("ann", words([1, 2]) + third + words([4])) == "OK 1 usable 100"
    expect measures_of("ann")[2] == "fixated 96 96 1 0"
  })
}

test "a token with spaces in it can't log in" {
  (token, reply) = each(
    ("correct horse battery staple", "ERR login begin with LOGIN and a valid token"),
    ("correct-horse-battery-staple", "OK"),
  )
  with_server_settings(["TOKENS=lab:{lab_token},ann:{token}"], () => {
    expect send("ann", "LOGIN {token}") == reply
  })
}

test "a trial that begins at the latest time can't be ended, and blocks its tracker" {
  with_server(() => {
    begin_trial("ann", start: 4_000_000_000_000)
    expect send("lab", "END ann 4000000000000").starts_with("ERR order")
    expect send("lab", "END ann 4000000000001").starts_with("ERR bad")
    expect send("lab", "OPEN bob booth 250").starts_with("ERR running")
  })
}
