// When `rejoined` may be announced, and whom it may name.
part of groups

spec fn Groups.may_rejoin(self, older: [Size], newer: [Size]) -> Bool {
  (any witness in newer {
    any host in older { @window.holds_steady(witness, host) }
  })
    and (every station in newer { @has_place(station) and @has_been_with(station, older) })
    and every station in older { @has_place(station) }
}

spec fn Groups.has_been_with(self, station: Int, hosts: [Size]) -> Bool {
  any host in hosts {
    @window.holds_steady(station, host) or @balance.remembers_in_step(station, host)
  }
}

// `older` is all that were shown in the host's group. `newer` were shown in `group`, and are now
// shown with them. The rest of `group` are no longer shown, and nobody else is affected.
spec fn is_merged(
  places: [Place?],
  was: [Place?],
  older: [Size],
  newer: [Size],
  group: GroupId,
  host: Int,
) -> Bool {
  every station: Size {
    (before, after, home) = (shown_in(was, station), shown_in(places, station), shown_in(was, host))
    older.has(station) == (before == home)
      and if newer.has(station) {
        before == group and after == home
      } else {
        after == if before == group { none } else { before }
      }
  }
}
