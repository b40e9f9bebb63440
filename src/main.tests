// These tests run the real main on a simulated network and clock.
import tasks
import server/scenarios { checkpoint, run_command, send_sigterm, udp_connect_to, write_bytes }
import ./maps { edited, sample }

with scenarios

fn with_server(scenario: fn()) {
  scenarios.run(
    main,
    settings: ["--listen", "127.0.0.1:8090", "--map", "forest.json"],
    files: [("forest.json", sample)],
    scenario,
  )
}

// Sends a datagram from the named handheld, and returns the one that comes back, if any.
fn ask(handheld: Str, request: Str) -> Text {
  udp_connect_to(handheld, 8090)
  write_bytes(handheld, request, 1s).bytes().utf8_lossy()
}

fn request(tag: Str) -> Text { "check {tag} 512050 5412300 8.5 2026-06-01 2026-06-30\n" }

fn answer(tag: Str) -> Text {
  "permitted {tag} reason=clear feature=permit side=inside distance=50.00 name=CP-104\n"
}

test "a patch and a stream override the sample's permit" {
  with_server(() => {
    expect ask("handheld", "check a 512290 5412280 12 2026-06-01 2026-07-31")
      == "prohibited a reason=protected feature=patch side=inside distance=30.00 name=Goshawk nest\n"
    expect ask("handheld", "check b 512100 5412136.5 12 2026-06-01 2026-07-31")
      == "uncertain b reason=near_edge feature=stream side=outside distance=6.50 name=Alder Creek\n"
  })
}

test "swapped coordinates are off the map" {
  with_server(() => {
    expect ask("handheld", "check a 5412300 512050 8.5 2026-06-01 2026-07-31")
      == "uncertain a reason=off_map feature=stream side=outside distance=6929404.33"
        + " name=Alder Creek\n"
    expect ask("handheld", "assess a 5412300 512050 8.5 2026-06-01 2026-07-31")
      .starts_with("error a reason=off_map message=")
  })
}

test "a request that's sent again gets the same answer" {
  with_server(() => {
    for _ in 0..2 { expect ask("handheld", request("s1")) == answer("s1") }
  })
}

test "stray, oversized and bad datagrams don't stop the server" {
  with_server(() => {
    expect ask("handheld", "hello") == ""
    expect ask("handheld", request("s1").pad_end(513)) == ""
    expect ask("handheld", "check s1").starts_with("error s1 reason=bad_fields ")
    expect ask("handheld", request("s1").pad_end(512)) == answer("s1")
  })
}

test "the last byte of the longest datagram is read" {
  with_server(() => {
    expect ask("handheld", request("s1").trim().pad_start(512)) == answer("s1")
  })
}

test "handhelds that ask at once each get their own answer" {
  with_server(() => {
    replies = simulate(only: [], () => tasks.map_index(3, i => ask("h{i}", request("s{i}"))))
    expect replies == [answer("s0"), answer("s1"), answer("s2")]
  })
}

test "handhelds may check and assess at once" {
  requests: List<Text> = [request("s0"), "assess s1 512050 5412300 8.5 2026-06-01 2026-07-31"]
  with_server(() => {
    replies = simulate(only: [], () => tasks.map_index(2, i => ask("h{i}", requests[i])))
    expect replies[0] == answer("s0")
    expect replies[1]
      == "permitted s1 days=2026-06-01..2026-07-31:permitted position=allowed"
        + " settles=50.00 spot=511999.99,5412300.00 feature=permit name=CP-104\n"
  })
}

test "it doesn't start without a map that it can read" {
  scenarios.run(main, autostart: false, files: [("cut.json", sample[..100])], () => {
    outcome = run_command("--listen 127.0.0.1:8090 --map {each("cut.json", "missing.json")}")
    expect outcome.exit_code == 2 and outcome.stdout == ""
  })
}

test "it doesn't start with a slip in the map, and says where that is" {
  stray = sample.replace("[512500, 5411950]", "[512500, 5411950], [0, 0]")
  scenarios.run(main, autostart: false, files: [("stray.json", stray)], () => {
    outcome = run_command("--listen 127.0.0.1:8090 --map stray.json")
    expect outcome.exit_code == 2 and outcome.stdout == ""
    expect outcome.stderr.contains(`from "Alder Creek" in streams[0] to "CP-104" in permits[0]`)
  })
}

fn expect_refused(map: Str, message: Str) {
  scenarios.run(main, autostart: false, files: [("bad.json", map.bytes)], () => {
    outcome = run_command("--listen 127.0.0.1:8090 --map bad.json")
    expect outcome.exit_code == 2 and outcome.stdout == ""
    expect outcome.stderr == "stump-verdict: can't use the map: {message}\n"
  })
}

// Each edit adds a fault that comes before those that the map already has.
test "a map with several faults is refused for one" {
  too_wide = `the northings span over 2,000 km, from "Alder Creek" in streams[0] to "CP-104" in`
    + " permits[0], so check the grid and the order of the coordinates"
  bad_nest = `"patches[0].outline": must go once around some ground without crossing itself,`
    + " and the other way around any hole"
  (corners, exchanged) =
    (", [512330, 5412330], [512250, 5412330]", ", [512250, 5412330], [512330, 5412330]")

  stray = edited(sample, "[512500, 5411950]", "[512500, 5411950], [0, 0]")
  crossed = edited(stray, corners, exchanged)
  negative = edited(crossed, `"buffer": 30`, `"buffer": -1`)
  two_corners = edited(negative, exchanged, "")
  expect_refused(stray, too_wide)
  expect_refused(crossed, bad_nest)
  expect_refused(negative, `"streams[0].buffer": must be 0 to 10000000`)
  expect_refused(two_corners, bad_nest)
}

test "it stops cleanly when it's told to" {
  with_server(() => {
    since = checkpoint()
    send_sigterm()
    expect since.exit_codes() == [0]
  })
}
