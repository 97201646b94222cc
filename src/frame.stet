// The datagram that an instrument sends. README.md has its layout.
import crc
import ./angle { Angle }

pub const size = 26

const checked_size = size - 4
const magic = "GPC"
const bad_clock_flag: u8 = 1

// This is wide enough for a 50 or 60 Hz island that's about to collapse.
pub type Millihertz = Int where 40_000 <= it <= 70_000

// From 1970 to the end of 9999, so that there's always an instant on each side of it.
pub type Timestamp = Moment where 0 <= it.micros() < 253_402_300_800_000_000

// What an instrument has to say. The server reads it as a `Received`.
pub data Frame {
  station_id: u16,
  time: Timestamp,
  has_bad_clock: Bool,
  frequency: Millihertz,
  angle: Angle,
}

// The numbers in a frame whose clock was good.
pub data Phasor { time: Timestamp, frequency: Millihertz, angle: Angle }

// All that's kept of a bad clock's frame is its time, if that's in range.
pub type Content = good(Phasor) | bad_clock(Timestamp?)

// Only a bad clock's frame gets this far with a number out of range, as a step can put it.
pub data Received { station_id: u16, content: Content, is_in_range: Bool }

// Returns none for anything but one whole, undamaged frame.
pub fn decode(bytes: [u8]) -> Received? {
  claim never panics

  // The flag can't be lost on the way in.
  claim if result is some(received) { (received.content is :bad_clock(_)) == (bytes[3] != 0) }

  if not is_intact(bytes) { return none }
  phasor = phasor_in(bytes)
  content: Content = match bytes[3] {
    0 => :good(try phasor)
    frame.bad_clock_flag => :bad_clock(time_in(bytes))
    else => return none  // An unknown flag might mean that the numbers can't be trusted.
  }

  Received { station_id: try bytes.be16(4), content, is_in_range: phasor is not none }
}

fn is_intact(bytes: [u8]) -> Bool {
  bytes.size == size
    and bytes.starts_with(magic)
    and bytes.be32(checked_size) == crc.crc32(0, bytes[..checked_size])
}

fn phasor_in(bytes: [u8]) -> Phasor? {
  Phasor {
    time: try time_in(bytes),
    frequency: try Millihertz.of(try bytes.be32(14)),
    angle: try Angle.of(i32.wrap(try bytes.be32(18))),
  }
}

fn time_in(bytes: [u8]) -> Timestamp? {
  Timestamp.of(try Moment.checked_from_micros(try Int.of(try bytes.be64(6))))
}

pub fn Frame.encode(self) -> List<u8> {
  var bytes = List<u8>()
  bytes.extend(magic)
  bytes.push(if @has_bad_clock { bad_clock_flag } else { 0 })
  bytes.put_be16(@station_id)
  bytes.put_be64(u64(@time.micros()))
  bytes.put_be32(u32(@frequency))
  bytes.put_be32(u32.wrap(@angle))
  bytes.put_be32(crc.crc32(0, bytes))
  bytes
}
