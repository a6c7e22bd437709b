// Whether the other windows leave room for one to be postponed.
part of schedule

// Needs no survey, since the uplinks are checked at the new start.
internal fn Schedule.postpone(edit self, id: WindowId, delay: Duration) fails CannotPostpone {
  spec before = (old @windows)[id.index]
  spec moved = Plan {
    ..before.plan,
    start: before.plan.start + delay,
    deadline: before.plan.deadline + delay,
  }

  claim succeeds
    == (before.stage is :planned and 0s < delay <= 24h * 365 and (old self).has_room(id, moved))

  claim if succeeds {
    identical(@windows[id.index].plan, moved) and @windows[id.index].stage is :planned
  } else {
    identical(self, old self)
  }

  claim changes_only(id, old @windows, @windows)

  if @windows[id.index].postpone_refusal(delay) is some(why) { fail why }
  if @clash(id, @windows[id.index].plan.later_by(delay)) is some(why) { fail why }
  @windows[id.index].postpone(delay)
}

// Returns why the other planned windows leave this one no room for the `moved` plan.
fn Schedule.clash(self, id: WindowId, moved: Plan) -> CannotPostpone? {
  claim (result is none) == @has_room(id, moved)

  booked = @booked_during(moved, besides: id.index)
  if moved.shed().first_where(session => booked.has(session)) is some(shared) {
    return :session_reserved(shared.neighbor)
  }

  // What's down, reserved or handed over now may well be back by the new start.
  sites = @touched_sites(moved)
  outlook = Outlook {
    up: Set.of(sessions_of(sites)),
    booked,
    reserved_or_handed_over: Set(),
    shed: Set.of(moved.shed()),
  }

  prove every site in sites { is_touched(site, outlook) }
  prove every site in sites {
    keeps_an_uplink(site, outlook) == @keeps_a_spare(id, site, moved)
  }

  stranded = strandings(sites, outlook)
  if stranded.is_empty() { none } else { :strands(stranded) }
}

// No other window has booked the plan's sessions, or the last spare of a site that it touches.
spec fn Schedule.has_room(self, id: WindowId, moved: Plan) -> Bool {
  (every session: Session {
    not (moved.sheds(session) and is_booked(session, moved, @windows, id.index))
  })
    and every site in @network.sites {
      if touches(moved, site) { @keeps_a_spare(id, site, moved) }
    }
}

spec fn Schedule.keeps_a_spare(self, id: WindowId, site: Site, moved: Plan) -> Bool {
  any uplink in site.uplinks {
    every session in uplink.sessions {
      not moved.sheds(session) and not is_booked(session, moved, @windows, id.index)
    }
  }
}
