// Consequences of the definitions in treatment_spec.stet, for the proofs in progress.stet.
import ./treatment { Reading, Stretch, Terms }
import ./treatment_spec {
  could_qualify, is_broken, is_cold, is_during, is_found, is_unheard, qualifies,
}

pub proof fn qualifies_once_heard(
  terms: Terms,
  loaded_at: Moment,
  readings: [Reading],
  stretch: Stretch,
) {
  require is_found(terms, loaded_at, readings, stretch)
  require stretch.heard_until - stretch.start >= 1h * terms.hours
  claim qualifies(terms, loaded_at, readings, stretch.start)
}

pub proof fn heard_if_any_qualifies(
  terms: Terms,
  loaded_at: Moment,
  readings: [Reading],
  stretch: Stretch,
  start: Moment,
) {
  require is_found(terms, loaded_at, readings, stretch)
  claim if qualifies(terms, loaded_at, readings, start) {
    stretch.heard_until - stretch.start >= 1h * terms.hours
  }

  if qualifies(terms, loaded_at, readings, start) {
    prove could_qualify(terms, loaded_at, readings, start)
    silent_from = max(start, stretch.heard_until)
    prove any probe in terms.probes { is_unheard(readings, probe, silent_from) }
    prove not is_during(terms, start, silent_from)
  }
}

pub proof fn nothing_warm_inside(
  terms: Terms,
  loaded_at: Moment,
  readings: [Reading],
  start: Moment,
  reading: Reading,
) {
  require qualifies(terms, loaded_at, readings, start), readings.has(reading)
  claim if terms.probes.has(reading.probe) and 0s <= reading.at - start <= 1h * terms.hours {
    reading.celsius < terms.below_celsius
  }

  if terms.probes.has(reading.probe) and 0s <= reading.at - start <= 1h * terms.hours {
    time = if reading.at == start { start } else { reading.at - 1us }
    prove is_during(terms, start, time)
    prove is_cold(terms, loaded_at, readings, reading.probe, time)
  }
}

pub spec fn have_same_readings(one: [Reading], other: [Reading]) -> Bool {
  (every reading in one { other.has(reading) }) and every reading in other { one.has(reading) }
}

proof fn same_at(
  terms: Terms,
  loaded_at: Moment,
  one: [Reading],
  other: [Reading],
  probe: Int,
  time: Moment,
) {
  require have_same_readings(one, other)
  claim is_unheard(one, probe, time) == is_unheard(other, probe, time)
  claim is_cold(terms, loaded_at, one, probe, time) == is_cold(terms, loaded_at, other, probe, time)
}

// With its arguments swapped too, this shows that the two stretches are the same.
pub proof fn found_no_later(
  terms: Terms,
  loaded_at: Moment,
  one: [Reading],
  other: [Reading],
  in_one: Stretch,
  in_other: Stretch,
) {
  require have_same_readings(one, other)
  require is_found(terms, loaded_at, one, in_one), is_found(terms, loaded_at, other, in_other)
  claim in_one.start <= in_other.start and in_one.heard_until <= in_other.heard_until

  prove every time: Moment {
    every probe in terms.probes {
      is_broken(terms, loaded_at, one, probe, time)
        == is_broken(terms, loaded_at, other, probe, time)
    }
  } by {
    same_at(terms, loaded_at, one, other, probe, time)
  }

  prove could_qualify(terms, loaded_at, one, in_other.start)
  prove any probe in terms.probes { is_unheard(other, probe, in_other.heard_until) }
  prove any probe in terms.probes { is_unheard(one, probe, in_other.heard_until) }
}
