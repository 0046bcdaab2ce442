// These tests run the real main on a simulated network, disk and clock.
import server/scenarios { power_loss, start, write_bytes }

with scenarios

const lab_token = "the-token-of-the-lab"

// Starts the server, and signs in on the connection named "lab".
fn with_server(scenario: fn()) {
  scenarios.run(main, settings: ["--listen", "127.0.0.1:8090", "TOKENS=lab:{lab_token}"], () => {
    log_in("lab")
    scenario()
  })
}

fn log_in(connection: Str) { expect send(connection, "LOGIN {lab_token}") == "OK" }

// Sends a request on the named connection, which stays open. Returns the reply, which is empty if
// there wasn't one.
fn send(connection: Str, request: Str) -> Text {
  write_bytes(connection, "{request}\n", 10s).bytes().utf8_lossy().trim_end()
}

const garden_path = """
  TEXT horse 7
  100 100 190 130 The
  200 100 290 130 horse
  300 100 390 130 raced
  400 100 490 130 past
  100 160 190 190 the
  200 160 290 190 barn
  300 160 390 190 fell.
  """

test "a text can be sent again, but not changed, even after a power failure" {
  with_server(() => {
    expect send("lab", garden_path) == "OK 2"
    power_loss()
    start([])
    log_in("after")
    expect send("after", garden_path.replace("barn", "farm")).starts_with("ERR exists")
    expect send("after", garden_path) == "OK 2"
  })
}

test "a bad word rejects its whole text, and the connection stays in step" {
  with_server(() => {
    expect send("lab", garden_path.replace("290 130", "x 130"))
      == "ERR bad an argument is missing, extra, malformed or out of range"
    expect send("lab", garden_path) == "OK 2"
  })
}

test "a line that isn't a command closes the connection" {
  with_server(() => {
    reply = write_bytes("lab", "HELLO\n{garden_path}\n", 1s)
    expect reply.bytes() == "ERR unknown there's no such command\n"
    expect reply.is_closed()
  })
}

test "nothing runs without a valid token" {
  with_server(() => {
    first_line = each("", "LOGIN\n", "LOGIN not-the-token-of-the-lab\n")
    reply = write_bytes("stranger", "{first_line}{garden_path}\n", 1s)
    expect reply.bytes() == "ERR login begin with LOGIN and a valid token\n"
    expect reply.is_closed()
  })
}
