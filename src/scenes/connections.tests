// Logging in, and defining texts.
import server/scenarios { power_loss, start, write_bytes }
import ../main { booth_token, horse, log_in, send, with_server }

with scenarios

test "a text can be sent again, but not changed, even after a power failure" {
  with_server(() => {
    expect send("lab", horse.request) == "OK 2"
    power_loss()
    start([])
    log_in("after")
    expect send("after", horse.request.replace("barn", "farm")).starts_with("ERR exists")
    expect send("after", horse.request) == "OK 2"
  })
}

test "a bad word rejects its whole text, and the connection stays in step" {
  with_server(() => {
    expect send("lab", horse.request.replace("290 130", "x 130"))
      == "ERR bad an argument is missing, extra, malformed or out of range"
    expect send("lab", horse.request) == "OK 2"
  })
}

test "a line that isn't a command closes the connection" {
  with_server(() => {
    reply = write_bytes("lab", "HELLO\n{horse.request}\n", 1s)
    expect reply.bytes() == "ERR unknown there's no such command\n"
    expect reply.is_closed()
  })
}

test "nothing runs without a valid token" {
  with_server(() => {
    first_line = each("", "LOGIN\n", "LOGIN not-the-token-of-the-lab\n", "LOGIN {booth_token}\n")
    reply = write_bytes("stranger", "{first_line}{horse.request}\n", 1s)
    expect reply.bytes() == "ERR login begin with LOGIN and a valid token\n"
    expect reply.is_closed()
  })
}
