// The datagram that an instrument sends. README.md has its layout.
import crc
import ./angle { Angle }

pub const size = 26

const checked_size = size - 4
const magic = "GPC"
const bad_clock_flag: u8 = 1

// This is wide enough for a 50 or 60 Hz island that's about to collapse.
pub type Millihertz = Int where 40_000 <= it <= 70_000

// From 1970 to the end of 9999, so that there's always an instant on each side of it.
pub type Timestamp = Moment where 0 <= it.micros() < 253_402_300_800_000_000

pub data Frame {
  station_id: u16,
  time: Timestamp,
  has_bad_clock: Bool,
  frequency: Millihertz,
  angle: Angle,
}

// Returns none for anything but one whole, undamaged frame whose numbers are in range.
pub fn decode(bytes: [u8]) -> Frame? {
  claim never panics

  // The flag can't be lost on the way in.
  claim if result is some(frame) { frame.has_bad_clock == (bytes[3] != 0) }

  if not is_intact(bytes) { return none }

  // An unknown flag might mean that the numbers can't be trusted.
  flags = bytes[3]
  if flags != 0 and flags != bad_clock_flag { return none }

  Frame {
    station_id: try bytes.be16(4),
    time: try time_in(bytes),
    has_bad_clock: flags == bad_clock_flag,
    frequency: try Millihertz.of(try bytes.be32(14)),
    angle: try Angle.of(i32.wrap(try bytes.be32(18))),
  }
}

// What's left of a bad clock's frame if its numbers are out of range, as a step can put them.
pub data Warning { station_id: u16, time: Timestamp? }

// Returns none for anything but one whole, undamaged frame that reports a bad clock.
pub fn decode_warning(bytes: [u8]) -> Warning? {
  claim never panics

  if not is_intact(bytes) or bytes[3] != bad_clock_flag { return none }
  Warning { station_id: try bytes.be16(4), time: time_in(bytes) }
}

fn is_intact(bytes: [u8]) -> Bool {
  bytes.size == size
    and bytes.starts_with(magic)
    and bytes.be32(checked_size) == crc.crc32(0, bytes[..checked_size])
}

fn time_in(bytes: [u8]) -> Timestamp? {
  Timestamp.of(try Moment.checked_from_micros(try Int.of(try bytes.be64(6))))
}

pub fn Frame.encode(self) -> List<u8> {
  var bytes = List<u8>()
  bytes.extend(magic)
  bytes.push(if @has_bad_clock { bad_clock_flag } else { 0 })
  bytes.put_be16(@station_id)
  bytes.put_be64(u64(@time.micros()))
  bytes.put_be32(u32(@frequency))
  bytes.put_be32(u32.wrap(@angle))
  bytes.put_be32(crc.crc32(0, bytes))
  bytes
}
