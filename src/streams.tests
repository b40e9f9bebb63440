// Whole replies, on maps whose streams are drawn in unusual ways.
import ./maps { assess, check, map_of, permit_entry, stream_entry }

fn block_with(streams: Str) -> Text { map_of(permit_entry("0,0 400,0 400,400 0,400"), "", streams) }

test "two reaches with the same name each keep their own buffer" {
  map = block_with("{stream_entry("0,200 200,200", 30)}, {stream_entry("200,200 400,200", 10)}")
  expect check(map, "100 220 8")
    == "prohibited t reason=protected feature=stream side=inside distance=10.00 name=S\n"
  expect check(map, "300 220 8")
    == "permitted t reason=clear feature=stream side=outside distance=10.00 name=S\n"
}

test "a spring may be mapped as a course of one point, listed twice" {
  map = block_with(stream_entry("200,200 200,200", 50))
  expect check(map, "200 220 8")
    == "prohibited t reason=protected feature=stream side=inside distance=30.00 name=S\n"
  expect assess(map, "200 260 8")
    == "permitted t days=2026-06-01..2026-07-31:permitted position=allowed"
      + " settles=9.99 spot=200.00,250.00 feature=stream name=S\n"
}
