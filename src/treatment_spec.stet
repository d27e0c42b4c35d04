// What it means for fruit to have been treated. Only claims use this, and it calls none of the code
// that it judges. It only asks which readings exist, so their order can't matter.
import ./plan { Order }
import ./state_spec { is_aboard }
import ./treatment { Reading, Stretch, Terms }

pub spec fn is_treated(order: Order, readings: [Reading], now: Moment) -> Bool {
  any start: Moment {
    qualifies(order.terms, order.loaded_at, counted(order, readings, now), start)
  }
}

// `completed_at` is the end of the first stretch that qualifies, or none if there isn't one.
pub spec fn is_completion(
  order: Order,
  readings: [Reading],
  now: Moment,
  completed_at: Moment?,
) -> Bool {
  opaque
  done = completed_at else return not is_treated(order, readings, now)
  (aboard, length) = (counted(order, readings, now), 1h * order.terms.hours)
  (any start: Moment {
    qualifies(order.terms, order.loaded_at, aboard, start) and done - start == length
  })
    and every start: Moment {
      if qualifies(order.terms, order.loaded_at, aboard, start) { done - start <= length }
    }
}

// A stretch that the readings don't rule out ends by the deadline, and by any unloading.
pub spec fn can_finish(order: Order, readings: [Reading], now: Moment, deadline: Moment) -> Bool {
  any start: Moment {
    min(deadline, order.unloaded_at else deadline) - start >= 1h * order.terms.hours
      and could_qualify(order.terms, order.loaded_at, counted(order, readings, now), start)
  }
}

// A stretch ends by the deadline, and doesn't rest on readings that are overdue. Either it's
// complete, or the cargo is still aboard, and the stretch is under way or has yet to start.
pub spec fn is_on_track(order: Order, readings: [Reading], now: Moment, deadline: Moment) -> Bool {
  any start: Moment {
    deadline - start >= 1h * order.terms.hours and is_dependable(order, readings, now, start)
  }
}

pub spec fn is_dependable(order: Order, readings: [Reading], now: Moment, start: Moment) -> Bool {
  aboard = counted(order, readings, now)
  qualifies(order.terms, order.loaded_at, aboard, start)
    or (order.unloaded_at is none
      and could_qualify(order.terms, order.loaded_at, aboard, start)
      and (start >= now or is_under_way(order.terms, aboard, now, start)))
}

// Every required probe has reported since `start`, and within the gap limit of `now`.
pub spec fn is_under_way(terms: Terms, readings: [Reading], now: Moment, start: Moment) -> Bool {
  every probe in terms.probes {
    any reading in readings {
      reading.probe == probe
        and reading.at > start
        and now - reading.at <= 1m * terms.max_gap_minutes
    }
  }
}

// The readings that count are those that have been taken by now, with the cargo aboard.
pub spec fn counted(order: Order, readings: [Reading], now: Moment) -> [Reading] {
  readings.filter(reading => is_aboard(order, reading.at) and reading.at <= now)
}

// Every required probe is cold for the whole of the agreed time from `start`.
pub spec fn qualifies(terms: Terms, loaded_at: Moment, readings: [Reading], start: Moment) -> Bool {
  loaded_at <= start and every time: Moment {
    if is_during(terms, start, time) {
      every probe in terms.probes { is_cold(terms, loaded_at, readings, probe, time) }
    }
  }
}

// The same, except that a probe is given the benefit of the doubt after its last reading.
pub spec fn could_qualify(
  terms: Terms,
  loaded_at: Moment,
  readings: [Reading],
  start: Moment,
) -> Bool {
  loaded_at <= start and every time: Moment {
    if is_during(terms, start, time) {
      every probe in terms.probes { not is_broken(terms, loaded_at, readings, probe, time) }
    }
  }
}

// `after` is `before` with cold readings added after each probe's last one. For each required
// probe, they begin at once, and go on to `until` with no excessive gap.
pub spec fn goes_on_cold(
  terms: Terms,
  loaded_at: Moment,
  before: [Reading],
  after: [Reading],
  until: Moment,
) -> Bool {
  (every reading in before { after.has(reading) })
    and (every reading in after {
      before.has(reading)
        or (is_after_last(before, reading) and reading.celsius < terms.below_celsius)
    })
    and every probe in terms.probes {
      every time: Moment {
        if loaded_at <= time < until and is_unheard(before, probe, time) {
          any earlier in after {
            any later in after {
              earlier.probe == probe
                and later.probe == probe
                and loaded_at <= earlier.at <= time < later.at
                and later.at - earlier.at <= 1m * terms.max_gap_minutes
                and (earlier.at == time or is_after_last(before, earlier))
            }
          }
        }
      }
    }
}

pub spec fn is_after_last(readings: [Reading], added: Reading) -> Bool {
  every reading in readings { reading.probe != added.probe or reading.at < added.at }
}

// `stretch` has the first start that could qualify, and the first time when some probe is unheard.
pub spec fn is_found(
  terms: Terms,
  loaded_at: Moment,
  readings: [Reading],
  stretch: Stretch,
) -> Bool {
  could_qualify(terms, loaded_at, readings, stretch.start)
    and (every start: Moment {
      if could_qualify(terms, loaded_at, readings, start) { stretch.start <= start }
    })
    and stretch.heard_until >= loaded_at
    and every time: Moment {
      if time >= loaded_at {
        (time >= stretch.heard_until)
          == any probe in terms.probes { is_unheard(readings, probe, time) }
      }
    }
}

pub spec fn is_during(terms: Terms, start: Moment, time: Moment) -> Bool {
  start <= time and time - start < 1h * terms.hours
}

// `time` is between two of the probe's readings that are close enough together, and neither they
// nor any between them is warm.
pub spec fn is_cold(
  terms: Terms,
  loaded_at: Moment,
  readings: [Reading],
  probe: Int,
  time: Moment,
) -> Bool {
  any earlier in readings {
    any later in readings {
      earlier.probe == probe
        and later.probe == probe
        and loaded_at <= earlier.at <= time < later.at
        and later.at - earlier.at <= 1m * terms.max_gap_minutes
        and every reading in readings {
          if reading.probe == probe and earlier.at <= reading.at <= later.at {
            reading.celsius < terms.below_celsius
          }
        }
    }
  }
}

pub spec fn is_unheard(readings: [Reading], probe: Int, time: Moment) -> Bool {
  every reading in readings {
    if reading.probe == probe { reading.at <= time }
  }
}

pub spec fn is_broken(
  terms: Terms,
  loaded_at: Moment,
  readings: [Reading],
  probe: Int,
  time: Moment,
) -> Bool {
  if is_unheard(readings, probe, time) {
    reads_warm(terms, readings, probe, time)
  } else {
    not is_cold(terms, loaded_at, readings, probe, time)
  }
}

// `time` is in the microsecond of one of the probe's warm readings.
pub spec fn reads_warm(terms: Terms, readings: [Reading], probe: Int, time: Moment) -> Bool {
  any reading in readings {
    reading.probe == probe
      and reading.at <= time < reading.at + 1us
      and not reading.celsius < terms.below_celsius
  }
}
