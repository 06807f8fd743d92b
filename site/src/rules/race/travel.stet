// How the cabins move along their cables. What a tick promises about that is in bump_claims.stet
// and delay_claims.stet.
part of race

// A Race claims that whoever is past the finish has arrived, so the step that moves the cabins has
// to record the arrivals too.
fn Race.move_cabins(edit self, controls: [Controls], edit events: List<Event>) {
  require controls.size == @cabins.size
  claim every at, was in old @cabins { only_travels(was, @cabins[at]) }
  claim every at, wanted in controls {
    keeps_moving((old @cabins)[at], @cabins[at], wanted, @course)
  }

  claim every at, wanted in controls { is_slowed_fairly(old self, self, at, wanted, @tick) }
  claim every at, was in old @cabins { keeps_lingering(was, @cabins[at], controls[at], @course) }
  claim places_fairly(old self, self)
  claim every at, was in old @cabins { roof_of(@cabins[at]) >= roof_of(was) - px / 2 } by {
    cables_are_gentle(was.line, was.x, @cabins[at].x)
  }

  claim every event in events { (old events).has(event) or event is :arrived(_) }

  for at, wanted in controls {
    invariant every next in at..@cabins.size { identical(@cabins[next], (old @cabins)[next]) }
    invariant every done in 0..at {
      only_travels((old @cabins)[done], @cabins[done])
        and keeps_moving((old @cabins)[done], @cabins[done], controls[done], @course)
        and keeps_lingering((old @cabins)[done], @cabins[done], controls[done], @course)
    }

    invariant every done in 0..at {
      is_slowed_fairly(old self, self, done, controls[done], @tick)
    }

    edit cabin = @cabins[at]
    is_delayed = @ledger.slowing(cabin.line, @tick) is not none
    if @arrivals.find_where(arrival => arrival.line == cabin.line) is some(cabins_ahead) {
      roll_in(edit cabin, @course.finish(), cabins_ahead, is_delayed)
    } else {
      is_scraping = @course.blocker(cabin) is not none
      cabin.travel(wanted.pace, is_scraping, is_delayed: is_delayed)
    }
  }

  newcomers = finishers(@cabins, @course.finish(), @arrivals)
  @arrivals.append(newcomers.map(line => Arrival { line, tick: @tick }))
  events.append(newcomers.map(line => Event.arrived(line)))
}
