// Simulated instruments, which act out a scene on a grid.
import random
import ./angle { degree }
import ./frame { Frame }
import ./grid { Grid }
import ./timeline { Instant, Timeline }

// Trouble starts once the server has had time to group the stations.
const trouble_starts = 4s
const trouble_ends = 8s

// In `trip`, a generator is lost beside the last station. In `split`, the second half of the
// stations runs fast for a while. In `bad_clock`, the last station's clock runs fast for a while.
pub type Scene = steady | trip | split | bad_clock

pub type Percent = Int where 0 <= it <= 100

pub type Simulator {
  grid: Grid,
  timeline: Timeline,
  scene: Scene,
  loss: Percent,
  start: Instant,
  pub readonly next: Instant,
  angles: List<Int>,
  rng: random.Rng,
}

pub fn Simulator.new(
  grid: Grid,
  scene: Scene,
  loss: Percent,
  start: Instant,
  seed: Int,
) -> Simulator {
  count = grid.stations.size
  angles = List.filled_by(count, station => 170 * degree - station * 60 * degree / count)
  Simulator {
    grid,
    timeline: timeline.of(grid),
    scene,
    loss,
    start,
    next: start,
    angles,
    rng: random.new(seed),
  }
}

// The whole grid runs 100 mHz fast, so that every angle wraps once in ten seconds.
fn Simulator.frequency(self, station: Size, elapsed: Duration) -> Int {
  count = @grid.stations.size
  usual = @grid.nominal_hz * 1_000 + 100
  match @scene {
    :steady | :bad_clock => usual
    :trip => {
      travel_time = 600ms * (count - 1 - station) / count
      falling_for = (elapsed - trouble_starts - travel_time).ms().clamp(0, 300)
      usual - falling_for / 2
    }
    :split => if station >= count / 2 and is_troubled(elapsed) { usual + 400 } else { usual }
  }
}

fn is_troubled(elapsed: Duration) -> Bool { trouble_starts <= elapsed < trouble_ends }

// Returns the frames for the next instant, less those that the network loses.
pub fn Simulator.step(edit self) -> List<Frame> {
  var frames = List<Frame>()
  elapsed = @timeline.duration_of(@next - @start)
  for station in 0..@angles.size {
    frequency = @frequency(station, elapsed)
    @angles[station] += @timeline.angle_gained(frequency, @timeline.duration_of(1))

    // A clock that gains a hundredth makes its station look just like an island, half a hertz slow.
    has_bad_clock = @scene is :bad_clock and station == @angles.size - 1 and is_troubled(elapsed)
    error = if has_bad_clock { -10 * @grid.nominal_hz } else { 0 }
    angle_error = error * 360 * (elapsed - trouble_starts).ms() / 1_000
    sent = Frame {
      station_id: @grid.stations[station].id,
      time: @timeline.time_of(@next),
      has_bad_clock,
      frequency: frequency + error + @rng.between(-2, 2),
      angle: angle.wrap(@angles[station] + angle_error + @rng.between(-20, 20)),
    }

    if @rng.below(100) >= @loss { frames.push(sent) }
  }

  @next += 1
  frames
}
