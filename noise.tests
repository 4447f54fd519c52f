// Puts binary blocks, false headers and damaged sentences among the sound ones.

import ./src/crew { events_of, story }
import ./src/fake_receiver { Burst, second, seconds }
import ./src/frames { PayloadSize }
import ./src/wire { block }
import ./survey { Assembler, Event, Receiver, Settings }

test "blocks and noise between sentences change nothing" {
  hidden = second(1, Burst { names: "GGA", quality: 5 })
  junk = concat([block(hidden), [0xB5, 0x62, 1, 1, 0, 9, 0xFF], "$GNGGA,1200"])
  first = ["GGA", "GSA", "GST"].flat_map(name => junk + second(1, Burst { names: name }))
  expect story(events_of(first + junk + second(2), chunk_size: each(1, 7))) == "1 2"
}

test "a damaged GGA isn't replaced by the one before it" {
  expect story(events_of(concat([second(1), second(2, Burst { quality: 5 })[1..]])))
    == "1 no_position incomplete"
}

test "a false header whose checksum matches by chance hides an instant, which restarts the run" {
  expect story(events_of(second(1) + block(second(2)) + second(3))) == "1 3 gap"
}

fn with_largest_payload(max_payload_bytes: PayloadSize) -> Settings {
  Settings { receiver: Receiver { max_payload_bytes } }
}

// What each push returns, and then `finish`, when a damaged header comes before second 1.
fn behind_a_damaged_header(settings: Settings) -> List<List<Event>> {
  var assembler = Assembler.new(settings), returned = List<List<Event>>()
  for number in 0..=6 {
    header: List<u8> = if number == 1 { [0xB5, 0x62, 0x01, 0x07, 0x00, 0x20] } else { [] }
    returned.push(assembler.push(header + second(number)))
  }

  returned + [assembler.finish()]
}

test "a damaged header delays the point only if it's within the largest payload" {
  prompt = behind_a_damaged_header(with_largest_payload(each(0, 100, 8191)))
  expect prompt.map(events => story(events))
    == ["", "0", "1", "2", "3", "4", "5 [6 from 0 to 5]", "6"]

  stalled = behind_a_damaged_header(Settings {})
  expect stalled[..7].all(events => events.is_empty())
  expect stalled[7] == prompt.flat_map(events => events)
}

// The story of six seconds, with a block of this size after second 2 that holds an RMC with no
// time.
fn story_with_block_of(size: Int) -> Text {
  var payload = Burst { names: "clockless_RMC" }.bytes()
  payload.grow_to(size, 0)
  story(events_of(seconds(0, 2) + block(payload) + seconds(3, 5), with_largest_payload(100)))
}

test story_with_block_of {
  100 => "0 1 2 3 4 5 [6 from 0 to 5]"
  101 => "0 1 2 no_time incomplete 3 4 5"
}
