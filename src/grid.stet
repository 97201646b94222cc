// The operator's description of the grid: its rhythm, and the stations that report on it.
import json { Json }

pub const max_stations = 256

pub type NominalHertz = Int where it == 50 or it == 60, "must be 50 or 60"

// How many instants there are in a second.
pub type Rate = Int where 10 <= it <= 120

pub type WaitMs = Int where 10 <= it <= 2_000

pub type Name = Text
  where 1 <= it.size <= 32 and it.bytes.all(is_name_byte), "must be 1 to 32 letters, digits, - or _"

fn is_name_byte(byte: u8) -> Bool { byte is 'a'..='z' | 'A'..='Z' | '0'..='9' | '-' | '_' }

pub data Station { id: u16, name: Name }

pub type Stations = List<Station>
  where 1 <= it.size <= max_stations, "must list 1 to 256 stations",
    are_distinct(it), "must not repeat an id or a name"

fn are_distinct(stations: [Station]) -> Bool {
  Set.of(stations.map(station => station.id)).size == stations.size
    and Set.of(stations.map(station => station.name)).size == stations.size
}

// The rest of the program refers to a station by its position in `stations`.
pub data Grid {
  nominal_hz: NominalHertz,
  reports_per_second: Rate,
  wait_ms: WaitMs,  // how long an instant waits for stations that haven't reported
  stations: Stations,
}

pub Grid is Json
