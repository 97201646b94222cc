// Watches the angle across the pairs of stations that operators have named.
part rules/sentries

import ./alarm { Alarm, Alert }
import ./angle { degree, half_turn, turn }
import ./differences { Gauge }
import ./grid { Grid }
import ./groups { GroupId, Groups }
import ./timeline { Timeline }
import ./track { Sight, is_lost }

// A corridor, with its ends as positions in the grid and its limit as an angle.
pub data Link { from: Size, to: Size, limit: Int }

// Returns none unless the station is an end.
pub fn Link.opposite(self, station: Size) -> Size? {
  if station == @from { @to } else if station == @to { @from } else { none }
}

pub fn links(grid: Grid) -> List<Link> {
  grid.corridors.map(corridor => Link {
    from: grid.position_of(corridor.from) else panic("an end is a station"),
    to: grid.position_of(corridor.to) else panic("an end is a station"),
    limit: corridor.limit * degree,
  })
}

pub type State = unseen | unplaced | apart | joined

// The state of a corridor whose ends are both seen, given the groups that they're shown in.
fn state_between(from: GroupId?, to: GroupId?) -> State {
  if from is none or to is none { :unplaced } else if from == to { :joined } else { :apart }
}

// The angle and the frequency at one end, less those at the other. `unwrapped` differs from `angle`
// by whole turns, and goes smoothly through a wrap in any state, until an end is lost.
pub data Lead { angle: Int, slip: Int, unwrapped: Int }

fn short_lead(from: Sight, to: Sight) -> Lead? {
  (near, far) = (try from.reported(), try to.reported())
  unwrapped = near.angle - far.angle
  Lead { angle: angle.wrap(unwrapped), slip: near.frequency - far.frequency, unwrapped }
}

// A corridor at one instant. It has a `lead` unless it's unseen.
pub data Status { state: State, lead: Lead?, has_lost_end: Bool, is_in_alarm: Bool, alert: Alert? }

// Follows one corridor.
pub type Sentry { link: Link, gauge: Gauge = Gauge(), alarm: Alarm = Alarm() }

pub fn Sentry.new(link: Link) -> Sentry { Sentry { link } }

// An alarm outlasts a gap, though nothing else does.
pub fn Sentry.after_gap(self) -> Sentry {
  claim result.resumes(self)

  var fresh = Sentry { link: @link, alarm: @alarm }
  fresh.alarm.restart_count()
  fresh
}

// Call this at every instant, once the groups have been updated.
pub fn Sentry.update(edit self, sights: [Sight], groups: Groups, timeline: Timeline) -> Status {
  proved require groups.has_unplaced_lost(sights)
  claim @has_watched(old self, result, sights, groups, timeline.rate)

  Link { from, to, limit } = @link
  short = short_lead(sights[from], sights[to])
  placed = state_between(groups.shown_group(from), groups.shown_group(to))
  state = if short is none { State.unseen } else { placed }

  has_lost_end = sights[from].is_lost() or sights[to].is_lost()

  // Ends that are apart slip by whole turns, whether or not they're seen together.
  is_broken = state is :unplaced or placed is :apart or has_lost_end
  reference: Size? = if is_broken { none } else { to }
  counted = @gauge.measure(from, reference, sights, _ => groups.usual_difference(from, to))
  lead = short.map(seen => Lead { ..seen, angle: counted?.angle else seen.angle })

  if is_broken { @alarm.restart_count() }
  var alert: Alert? = none
  if counted is some(across) { alert = @alarm.see_joined(across.angle, limit, timeline) }
  if state is :apart { alert = @alarm.see_apart() }
  Status { state, lead, has_lost_end, is_in_alarm: @alarm.is_raised, alert }
}
