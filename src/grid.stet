// The operator's description of the grid: its rhythm, the stations that report on it, and the
// corridors to watch.
import json { Json }
import settings

pub const max_stations = 256
const max_corridors = 64

pub type NominalHertz = Int where it == 50 or it == 60, "must be 50 or 60"

// How many instants there are in a second.
pub type Rate = Int where 10 <= it <= 120

pub type WaitMs = Int where 10 <= it <= 2_000

pub type Name = Text
  where 1 <= it.size <= 32 and it.bytes.all(is_name_byte), "must be 1 to 32 letters, digits, - or _"

fn is_name_byte(byte: u8) -> Bool { byte is 'a'..='z' | 'A'..='Z' | '0'..='9' | '-' | '_' }

pub data Station { id: u16, name: Name }

pub type Stations = List<Station>
  where 1 <= it.size <= max_stations, "must list 1 to 256 stations",
    are_distinct(it), "must not repeat an id or a name"

fn are_distinct(stations: [Station]) -> Bool {
  Set.of(stations.map(station => station.id)).size == stations.size
    and Set.of(stations.map(station => station.name)).size == stations.size
}

// In whole degrees.
pub type Limit = Int where 5 <= it <= 180

pub data Corridor { name: Name, from: Name, to: Name, limit: Limit }
  where from != to, "a corridor's ends must be two different stations"

pub type Corridors = List<Corridor> where it.size <= max_corridors, "must list at most 64 corridors"

// The rest of the program refers to a station or a corridor by its position in its list.
pub data Grid {
  nominal_hz: NominalHertz,
  reports_per_second: Rate,
  wait_ms: WaitMs,  // how long an instant waits for stations that haven't reported
  stations: Stations,
  corridors: Corridors = [],
}

pub Grid is Json { omits_defaults = true }

pub fn Grid.position_of(self, name: Str) -> Size? {
  @stations.find_where(station => station.name == name)
}

pub fn Grid.corridor_named(self, name: Str) -> Size? {
  @corridors.find_where(corridor => corridor.name == name)
}

// Corridors' names and ends are checked here, since a `where` couldn't say which is wrong.
pub fn Grid.load(file: Path) -> Grid {
  grid = settings.json_file<Grid>(file)
  for at, corridor in grid.corridors {
    if grid.corridors[..at].any(earlier => earlier.name == corridor.name) {
      fail settings.invalid("corridors", "two are named {corridor.name}, and must not share a name")
    }

    for end in [corridor.from, corridor.to] {
      if grid.position_of(end) is none {
        fail settings.invalid("corridors", "{corridor.name} ends at {end}, which isn't a station")
      }
    }
  }

  grid
}
