import ./samples { at, frame_line, small_beacon, with_checksum }

fn Station.values(self) -> List<Text> {
  @beacon.channel_ids().map(id => (@reading(id, at(0s)).map(shown => shown.value.text())) else "-")
}

fn after_first_frame() -> Station {
  var station = Station.new(small_beacon())
  station.hear(frame_line(7, 0, [3712, 2000]), at(0s))
  station
}

test "a good frame gives values to its own slot's channels" {
  var station = after_first_frame()
  expect station.values() == ["7.424", "-48", "-", "-"]
  station.hear(frame_line(9, 2, [12]), at(0s))
  expect station.values() == ["7.424", "-48", "-", "12"] and station.counts == Counts { good: 2 }
}

test "no frame is lost at the counter's wrap, whichever slot it's for" {
  first = each(65_530..=65_536)
  var station = Station.new(small_beacon())
  for n in 0..9 {
    id = ChannelId { slot: n % 3, position: 0 }
    readings = List.filled(station.beacon.cycle[id.slot].size, n)
    station.hear(frame_line(u16.wrap(first + n), id.slot, readings), at(1s * n))
    value = station.beacon.channel(id).value(n)
    expect station.reading(id, at(1s * n)) == Reading { value, age: 0s, is_overdue: false }
  }
}

test "a damaged frame is only counted" {
  var station = after_first_frame()
  station.hear(frame_line(10, 0, [3713, 2000]).replace("3713", "9713"), at(3s))
  expect station.telemetry == after_first_frame().telemetry
  expect station.counts == Counts { good: 1, bad_checksum: 1 }
}

test "so is a frame that doesn't fit the channel file" {
  var station = after_first_frame()
  station.hear(with_checksum(each("10,0,1", "10,0,1,2,3", "10,3,1", "10,0,1,x")), at(3s))
  expect station.telemetry == after_first_frame().telemetry
  expect station.counts == Counts { good: 1, misfit: 1 }
}

test "an overlong line, a message and an exit leave the values alone" {
  var station = after_first_frame()
  station.hear(frame_line(8, 1, [130]), at(1s))
  before = copy station.telemetry
  station.hear_overlong_line()
  station.note_message(frame_line(9, 2, [12]))
  station.note_exit(:exited(1))
  expect station.telemetry == before and station.counts == Counts { good: 2, bad_checksum: 1 }
}

test "a frame for a slot with no channels still moves the cycle on" {
  var beacon = small_beacon()
  beacon.cycle[1] = []
  var station = Station.new(beacon)
  station.hear(frame_line(0, 0, [1, 2]), at(0s))
  station.hear(frame_line(7, 1, []), at(1s))
  reading = station.reading(ChannelId { slot: 0, position: 0 }, at(2s))
  expect reading is some(Reading { age: 2s, is_overdue: true, .. })
}
