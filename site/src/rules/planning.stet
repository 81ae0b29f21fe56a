// Makes the plan that every sensor is folded by, from the shadow entries and the settings.
import ./orbits { Orbits }
import ./pipeline { Plan }
import ./settings { Settings }
import ./ticks { chosen, is_near }
import ./units { Instant }

pub fn plan_for(entries: [Instant], settings: Settings) -> Plan {
  claim result.orbits == Orbits.between(entries) and result.slices == settings.slices
  claim result.given_period == settings.period_minutes and result.smoothing == settings.smoothing

  // The engineer's choice decides. Without one, an orbit is left out just when it's irregular.
  claim every at, orbit in result.orbits.all {
    result.period() is some(period)
      and result.left_out.has(at) != (chosen(settings.choices, orbit) else orbit.is_regular(period))
  }

  // An orbit that was unticked never comes back by itself: it takes a later tick.
  claim every at, orbit in result.orbits.all {
    every first, click in settings.choices {
      if not click.is_folded and is_near(orbit, click.start, click.end) {
        result.left_out.has(at) or any later, tick in settings.choices {
          later > first and tick.is_folded and is_near(orbit, tick.start, tick.end)
        }
      }
    }
  }

  // Whatever the other orbits are like, one that's far from a given period isn't folded unasked.
  claim every at, orbit in result.orbits.all {
    if settings.period_minutes is some(given) and chosen(settings.choices, orbit) is none {
      result.left_out.has(at) != orbit.is_regular(given.units * 60)
    }
  }

  // No orbit goes missing in silence: the engineer unticked it, or it's counted for the warning.
  claim result.left_out.size
    == result.orbits.all.count(orbit => chosen(settings.choices, orbit) == false)
      + left_out_unasked(result, settings)

  // However odd the entries are, the median never leaves every orbit out.
  claim if settings.choices.is_empty()
      and settings.period_minutes is none
      and not result.orbits.all.is_empty() {
    any at in 0..result.orbits.all.size { not result.left_out.has(at) }
  }

  var plan = Plan {
    orbits: Orbits.between(entries),
    slices: settings.slices,
    smoothing: settings.smoothing,
    given_period: settings.period_minutes,
  }

  period = plan.period() else return plan
  for at, orbit in plan.orbits.all {
    invariant every position in plan.left_out { position < at }
    invariant plan.left_out.size
      == plan.orbits.all[..at].count(done => chosen(settings.choices, done) == false)
        + plan.orbits.all[..at].count(
          done => ticks.leaves_out_unasked(settings.choices, done, period)
        )

    if not ticks.folds(settings.choices, orbit, period) { plan.left_out.add(at) }
  }

  plan
}

// How many orbits the page left out by itself.
pub fn left_out_unasked(plan: Plan, settings: Settings) -> Int {
  period = plan.period() else return 0
  plan.orbits.all.count(orbit => ticks.leaves_out_unasked(settings.choices, orbit, period))
}
