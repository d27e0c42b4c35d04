// Consequences of the definitions in treatment_spec.stet, for the proofs in treatment.stet and
// progress.stet.
import ./treatment { Probe, Reading, Stretch, Terms }
import ./treatment_spec {
  could_qualify, goes_on_cold, is_broken, is_cold, is_during, is_found, is_under_way, qualifies,
}

// `own` is the probe's readings, and none of them is between `from` and `until`.
pub proof fn neighbors_decide(
  terms: Terms,
  loaded_at: Moment,
  readings: [Reading],
  probe: Probe,
  own: [Reading],
  from: Moment,
  until: Moment,
  time: Moment,
) {
  require every reading in own { readings.has(reading) and reading.probe == probe }
  require every reading in readings { reading.probe != probe or own.has(reading) }
  require every reading in own { reading.at <= from or reading.at >= until }
  require any reading in own { reading.at == until }
  require from == loaded_at or (from > loaded_at and any reading in own { reading.at == from })
  claim if from <= time < until {
    is_cold(terms, loaded_at, readings, probe, time)
      == (until - from <= 1m * terms.max_gap_minutes
        and (any reading in own { reading.at == from })
        and every reading in own {
          if reading.at == from or reading.at == until { reading.celsius < terms.below_celsius }
        })
  }
}

pub proof fn heard_if_any_qualifies(
  terms: Terms,
  loaded_at: Moment,
  readings: [Reading],
  stretch: Stretch,
  start: Moment,
) {
  require is_found(terms, loaded_at, readings, stretch)
  claim if qualifies(terms, loaded_at, readings, start) {
    stretch.heard_until - stretch.start >= 1h * terms.hours
  }
}

pub proof fn nothing_warm_inside(
  terms: Terms,
  loaded_at: Moment,
  readings: [Reading],
  start: Moment,
  reading: Reading,
) {
  require readings.has(reading)
  require qualifies(terms, loaded_at, readings, start)
    or (could_qualify(terms, loaded_at, readings, start) and start < start + 1us)
  claim if terms.probes.has(reading.probe) and 0s <= reading.at - start <= 1h * terms.hours {
    reading.celsius < terms.below_celsius
  }

  if terms.probes.has(reading.probe) and 0s <= reading.at - start <= 1h * terms.hours {
    time = if reading.at == start { start } else { reading.at - 1us }
    prove is_during(terms, start, time)
  }
}

pub proof fn cold_unless_broken(
  terms: Terms,
  loaded_at: Moment,
  before: [Reading],
  after: [Reading],
  until: Moment,
  probe: Probe,
  time: Moment,
) {
  require goes_on_cold(terms, loaded_at, before, after, until), terms.probes.has(probe)
  claim if loaded_at <= time < until {
    is_cold(terms, loaded_at, after, probe, time)
      != is_broken(terms, loaded_at, before, probe, time)
  }
}

pub proof fn under_way_if_heard_lately(
  terms: Terms,
  loaded_at: Moment,
  readings: [Reading],
  stretch: Stretch,
  now: Moment,
  start: Moment,
) {
  require is_found(terms, loaded_at, readings, stretch), start >= loaded_at
  claim is_under_way(terms, readings, now, start)
    == (stretch.heard_until > start and now - stretch.heard_until <= 1m * terms.max_gap_minutes)
}

// With its arguments swapped too, this shows that the two stretches are the same.
pub proof fn found_no_later(
  terms: Terms,
  loaded_at: Moment,
  one: [Reading],
  other: [Reading],
  in_one: Stretch,
  in_other: Stretch,
) {
  require every reading in one { other.has(reading) }, every reading in other { one.has(reading) }
  require is_found(terms, loaded_at, one, in_one), is_found(terms, loaded_at, other, in_other)
  claim in_one.start <= in_other.start and in_one.heard_until <= in_other.heard_until
}
