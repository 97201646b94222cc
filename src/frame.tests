import codec

const sample = Frame {
  station_id: 7,
  time: Moment.from_ms(1_800_000_000_020),
  has_bad_clock: true,
  frequency: 49_987,
  angle: -179_500,
}

// Overwrites part of the sample, and mends the checksum.
fn sample_with(at: Size, part: [u8], has_bad_clock: Bool) -> List<u8> {
  var bytes = Frame { ..sample, has_bad_clock }.encode()
  for offset, byte in part { bytes[at + offset] = byte }
  bytes.truncate(checked_size)
  bytes.put_be32(crc.crc32(0, bytes))
  bytes
}

// These bytes were made by Python's struct and zlib.
expect codec.hex(sample.encode()) == "475043010007000665172898ce200000c343fffd42d407c3e59c"

test "a frame reads back" (frame: Frame) {
  Frame { station_id, time, has_bad_clock, frequency, angle } = frame
  content: Content = if has_bad_clock {
    :bad_clock(time)
  } else {
    :good(Phasor { time, frequency, angle })
  }

  expect decode(frame.encode()) == Received { station_id, content, is_in_range: true }
}

test "a frame with any bit flipped is refused" {
  var bytes = sample.encode()
  bytes[each(0..size)] ^= u8(1) << each(0..8)
  expect decode(bytes) is none
}

test "a frame that's cut short or padded is refused" {
  expect decode(sample.encode()[..each(0..size)]) is none
  expect decode(sample.encode() + [0]) is none
}

// With this part, the sample is refused unless it's flagged. Then it keeps just its `time`.
fn expect_out_of_range(at: Size, part: [u8], time: Timestamp?) {
  expect decode(sample_with(at, part, has_bad_clock: false)) is none
  expect decode(sample_with(at, part, has_bad_clock: true))
    == Received { station_id: 7, content: :bad_clock(time), is_in_range: false }
}

test "a good checksum doesn't excuse a bad field" {
  has_bad_clock = each(false, true)
  expect decode(sample_with(0, "GPC", has_bad_clock))?.is_in_range == true
  expect decode(sample_with(0, "GPD", has_bad_clock)) is none
  expect decode(sample_with(3, [2], has_bad_clock)) is none
  expect_out_of_range(6, [0x7f], none)
  expect_out_of_range(14, u32(each(0, 39_999, 70_001)).be_bytes(), sample.time)
  expect_out_of_range(18, u32.wrap(each(180_000, -180_001)).be_bytes(), sample.time)
}

test "a time at the very end of a Moment's range is refused" {
  micros = each(-(1 << 59), -1, 1 << 59)
  expect_out_of_range(6, u64.wrap(micros).be_bytes(), none)
}
