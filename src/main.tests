// These tests run the real main on a simulated network and clock.
import tasks
import server/scenarios { checkpoint, send_sigterm, udp_connect_to, write_bytes }

with scenarios

fn with_server(scenario: fn()) {
  scenarios.run(main, settings: ["--listen", "127.0.0.1:8090"], scenario)
}

// Sends a datagram from the named handheld, and returns the one that comes back, if any.
fn ask(handheld: Str, request: Str) -> Text {
  udp_connect_to(handheld, 8090)
  write_bytes(handheld, request, 1s).bytes().utf8_lossy()
}

fn request(tag: Str) -> Text { "check {tag} 50 50 5 2026-06-01 2026-06-30\n" }

fn answer(tag: Str) -> Text { "prohibited {tag} reason=no_permit\n" }

test "a request that's sent again gets the same answer" {
  with_server(() => {
    for _ in 0..2 { expect ask("handheld", request("s1")) == answer("s1") }
  })
}

test "stray, oversized and bad datagrams don't stop the server" {
  with_server(() => {
    expect ask("handheld", "hello") == ""
    expect ask("handheld", request("s1").pad_end(513)) == ""
    expect ask("handheld", "check s1").starts_with("error s1 reason=bad_fields ")
    expect ask("handheld", request("s1").pad_end(512)) == answer("s1")
  })
}

test "handhelds that ask at once each get their own answer" {
  with_server(() => {
    replies = simulate(only: [], () => tasks.map_index(3, i => ask("h{i}", request("s{i}"))))
    expect replies == [answer("s0"), answer("s1"), answer("s2")]
  })
}

test "it stops cleanly when it's told to" {
  with_server(() => {
    since = checkpoint()
    send_sigterm()
    expect since.exit_codes() == [0]
  })
}
