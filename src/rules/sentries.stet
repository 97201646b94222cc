// What holds of a corridor at every instant, and across a gap.
part of corridors

pub spec fn Sentry.has_watched(
  self,
  was: Sentry,
  status: Status,
  sights: [Sight],
  groups: Groups,
  rate: Int,
) -> Bool {
  opaque

  @link == was.link
    and status.is_in_alarm == @alarm.is_raised
    and status.has_lost_end == (is_lost(sights, @link.from) or is_lost(sights, @link.to))
    and status.alternates(was.alarm.is_raised)
    and status.is_from(@link, sights, groups)
    and @keeps_turns(was, status, sights, groups)
    and @keeps_count(was, status, sights, groups, rate)
}

pub spec fn Sentry.resumes(self, was: Sentry) -> Bool {
  @link == was.link
    and @alarm.is_raised == was.alarm.is_raised
    and @alarm.count == 0
    and @turns() is none
}

// An alarm only changes with an event, and each event changes it.
spec fn Status.alternates(self, was_in_alarm: Bool) -> Bool {
  match @alert {
    none => @is_in_alarm == was_in_alarm
    some(:raised(_)) => @is_in_alarm and not was_in_alarm
    some(:cleared(_)) => was_in_alarm and not @is_in_alarm
  }
}

// There are no numbers and no event unless both ends just reported, and the numbers are theirs.
spec fn Status.is_from(self, link: Link, sights: [Sight], groups: Groups) -> Bool {
  if sights.get(link.from)?.reported() is some(near)
      and sights.get(link.to)?.reported() is some(far) {
    @lead is some(lead)
      and lead.slip == near.frequency - far.frequency
      and lead.unwrapped == near.angle - far.angle
      and (lead.angle - (near.angle - far.angle)) % turn == 0
      and (@state is :joined or -half_turn <= lead.angle < half_turn)
      and @state is not :unseen
      and (@state is :joined) == groups.shows_together(link.from, link.to)
      and (@state is :apart) == groups.shows_apart(link.from, link.to)
  } else {
    @state is :unseen and @lead is none and @alert is none
  }
}

spec fn Sentry.turns(self) -> Int? { @gauge.correction(@link.to) }

// It's unseen, but only because a frame is missing.
spec fn Status.is_paused(self, link: Link, sights: [Sight], groups: Groups) -> Bool {
  @state is :unseen
    and not is_lost(sights, link.from)
    and not is_lost(sights, link.to)
    and not groups.shows_apart(link.from, link.to)
}

// A joined corridor's angle is the difference of the unwrapped angles, plus turns that don't
// change.
spec fn Sentry.keeps_turns(
  self,
  was: Sentry,
  status: Status,
  sights: [Sight],
  groups: Groups,
) -> Bool {
  if status.state is :joined {
    sights.get(@link.from) is some(:seen(near))
      and sights.get(@link.to) is some(:seen(far))
      and @turns() is some(turns)
      and status.lead is some(lead)
      and lead.angle == near.angle - far.angle + turns
      and (was.turns() is none or was.turns() == turns)
  } else if status.is_paused(@link, sights, groups) {
    @turns() == was.turns()
  } else {
    @turns() is none
  }
}

spec fn Sentry.keeps_count(
  self,
  was: Sentry,
  status: Status,
  sights: [Sight],
  groups: Groups,
  rate: Int,
) -> Bool {
  if status.state is :joined {
    status.lead is some(lead)
      and @alarm.has_counted(was.alarm, lead.angle, @link.limit, rate, status.alert)
  } else if status.state is :apart and was.alarm.is_raised {
    status.alert is some(:cleared(:apart)) and @alarm.count == 0
  } else {
    status.alert is none
      and @alarm.count == if status.is_paused(@link, sights, groups) { was.alarm.count } else { 0 }
  }
}
