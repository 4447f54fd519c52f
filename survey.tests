import ./src/wire { block, sentence }

fn gga(time: Str, quality: Int = 4) -> List<u8> {
  sentence("GNGGA,{time},3944.3521,N,10459.4187,W,{quality},12,0.62,1609.340,M,-21.5,M,1.0,0000")
}

fn gsa() -> List<u8> {
  sentence("GNGSA,A,3,02,05,12,15,18,25,29,,,,,,1.15,0.62,0.97,1")
}

fn gst(time: Str) -> List<u8> { sentence("GNGST,{time},9.1,,,,0.008,0.008,0.012") }
fn burst(time: Str, quality: Int = 4) -> List<u8> { gga(time, quality) + gsa() + gst(time) }

fn describe(events: [Event]) -> Text { events.map(describe_one).join(", ") }

fn describe_one(event: Event) -> Text {
  match event {
    :fix(fix) => "{fix.position.quality.name} at {fix.time_ms}"
    :incomplete(lack) => "no {lack.name}"
    :restart(reason) => reason.name
    :point(point) => "point of {point.fix_count}"
  }
}

fn events_of(stream: [u8], settings: Settings = Settings {}, chunk_size: Int = 7) -> List<Event> {
  var assembler = Assembler.new(settings), events = List<Event>()
  for chunk in stream.chunks(chunk_size) { events.append(assembler.push(chunk)) }
  events + assembler.finish()
}

test "an instant's fix comes when the next instant begins, or the stream ends" {
  var assembler = Assembler.new(default_settings())
  expect assembler.push(burst("000001")).is_empty()
  expect describe(assembler.push(gga("000002"))) == "rtk_fixed at 1000"
  expect describe(assembler.finish()) == "no accuracy, incomplete"
  expect assembler.finish().is_empty()
}

test "blocks and noise between sentences change nothing" {
  junk = concat([block(gga("000001", 5)), [0xB5, 0x62, 1, 1, 0, 9, 0xFF], "$GNGGA,0000"])
  stream = concat([junk, gga("000001"), junk, gsa(), junk, gst("000001"), junk, burst("000002")])
  expect describe(events_of(stream, chunk_size: each(1, 7, 9999)))
    == "rtk_fixed at 1000, rtk_fixed at 2000"
}

test "a damaged GGA isn't replaced by the one before it" {
  stream = concat([burst("000001"), burst("000002", 5)[1..]])
  expect describe(events_of(stream)) == "rtk_fixed at 1000, no position, incomplete"
}

test "the opener setting places a GSA that ends its instant" {
  stream = concat([gga("000001"), gst("000001"), gsa(), gga("000002")])
  settings = Settings { receiver: Receiver { opener: :gga } }
  expect describe(events_of(stream, settings)) == "rtk_fixed at 1000, no accuracy, incomplete"
  expect describe(events_of(stream)) == "no satellites, incomplete, no accuracy, incomplete"
}

test "a drop to float restarts the run, and so does the end of the stream" {
  var assembler = Assembler.new(Settings {})
  _ = assembler.push(burst("000001") + burst("000002") + burst("000003", 5))
  expect assembler.held_ms() == 1000
  expect describe(assembler.push(burst("000004"))) == "rtk_float at 3000, low_quality"
  expect assembler.held_ms() == 0

  _ = assembler.push(burst("000005") + burst("000006"))
  expect assembler.held_ms() == 1000
  _ = assembler.finish()
  expect assembler.held_ms() == 0
}

test "a false header whose checksum matches by chance hides an instant, which restarts the run" {
  stream = concat([burst("000001"), block(burst("000002")), burst("000003")])
  expect describe(events_of(stream)) == "rtk_fixed at 1000, rtk_fixed at 3000, gap"
}
