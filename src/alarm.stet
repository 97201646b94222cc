// Decides when a corridor's alarm is raised and cleared.
import ./angle { degree }
import ./timeline { Timeline }

const time_to_raise = 500ms
const time_to_clear = 5s

// An angle has to be this far inside the limit to clear an alarm, so one that hovers there can't.
const margin = 2 * degree

pub type Reason = within | apart

pub type Alert = raised(angle: Int) | cleared(Reason)

// `count` is how many instants in a row have called for it to change.
pub type Alarm { pub readonly is_raised: Bool = false, pub readonly count: Size = 0 }

pub fn Alarm.new() -> Alarm { Alarm {} }

pub fn Alarm.restart_count(edit self) { @count = 0 }

// One more joined instant has been counted, and the alarm changed if that completed the count.
pub spec fn Alarm.has_counted(
  self,
  was: Alarm,
  across: Int,
  limit: Int,
  rate: Int,
  alert: Alert?,
) -> Bool {
  counts = if was.is_raised { across.abs() + 2_000 <= limit } else { across.abs() > limit }
  run = if counts { was.count + 1 } else { 0 }
  if not was.is_raised and 2 * run >= rate {
    alert is some(:raised(given)) and given == across and @is_raised and @count == 0
  } else if was.is_raised and run >= 5 * rate {
    alert is some(:cleared(:within)) and not @is_raised and @count == 0
  } else {
    alert is none and @is_raised == was.is_raised and @count == run
  }
}

// Call this at each instant when the corridor is joined.
pub fn Alarm.see_joined(edit self, across: Int, limit: Int, timeline: Timeline) -> Alert? {
  claim @has_counted(old self, across, limit, timeline.rate, result)

  is_called_for = if @is_raised { across.abs() <= limit - margin } else { across.abs() > limit }
  @count = if is_called_for { @count + 1 } else { 0 }
  if @count < timeline.most_in(if @is_raised { time_to_clear } else { time_to_raise }) {
    return none
  }

  self = Alarm { is_raised: not @is_raised }
  if @is_raised { :raised(across) } else { :cleared(:within) }
}

// Call this at each instant when it's apart.
pub fn Alarm.see_apart(edit self) -> Alert? {
  was_raised = @is_raised
  self = Alarm()
  if was_raised { :cleared(:apart) } else { none }
}
