import random

fn minute(count: Int) -> Moment { Moment.epoch() + 1m * count }

const four_hours = Terms { below_celsius: 1.11, hours: 4, max_gap_minutes: 60, probes: [1, 2] }

// One probe's hourly readings from `first_minute` on: c is cold, w is warm and . is missing.
fn hourly(probe: Probe, pattern: Str, first_minute: Int = 0) -> List<Reading> {
  var readings = List<Reading>()
  for index, letter in pattern.bytes {
    celsius: Celsius = if letter == 'c' { 1.10 } else { 1.11 }
    at = minute(first_minute + 60 * index)
    if letter != '.' { readings.push(Reading { at, probe, celsius }) }
  }

  readings
}

fn stretch_of(readings: [Reading]) -> Stretch { find_stretch(four_hours, minute(0), readings) }

fn completion(readings: [Reading]) -> Moment? { stretch_of(readings).completed_at(four_hours) }

test "a treatment is complete once every required probe has been cold for long enough" {
  expect completion(hourly(1, "ccccc") + hourly(2, "ccccc")) == minute(240)
  expect completion(hourly(1, "ccccc") + hourly(2, "cccc")) is none
  expect completion(hourly(1, "ccccc") + hourly(3, "ccccc")) is none
  expect completion([]) is none
}

test "a warm reading restarts the stretch at the next cold one" {
  readings = hourly(1, "cccccccccc") + hourly(2, "cccwcccccc")
  expect completion(readings) == minute(480)
  expect stretch_of(readings).follows
    == Break { probe: 2, cause: :warm, from: minute(180), until: minute(240) }
}

test "a warm last reading's break ends a microsecond after it" {
  expect stretch_of(hourly(1, "ccw")).follows
    == Break { probe: 1, cause: :warm, from: minute(60), until: minute(120) + 1us }
  expect stretch_of(hourly(1, "ccw") + hourly(1, "..c")).follows
    == Break { probe: 1, cause: :warm, from: minute(60), until: minute(120) + 1us }
  expect stretch_of(hourly(1, "w") + hourly(1, "c")).follows
    == Break { probe: 1, cause: :warm, from: minute(0), until: minute(0) + 1us }
}

test "a gap restarts the stretch, and a late reading mends it" {
  readings = hourly(1, "cc.ccc") + hourly(2, "cccccc")
  expect completion(readings) is none
  expect stretch_of(readings).follows
    == Break { probe: 1, cause: :gap, from: minute(60), until: minute(180) }
  expect completion(readings + hourly(1, "..c")) == minute(240)
}

test "a gap that's a microsecond too long is a break" {
  late = Reading { at: minute(240) + 1us, probe: 1, celsius: 0 }
  expect completion(hourly(1, "cccc") + [late] + hourly(2, "ccccc")) is none
}

test "two short stretches don't add up" {
  expect completion(hourly(1, "ccccwcccc") + hourly(2, "ccccccccc")) is none
}

test "probes have to be cold at the same time" {
  expect completion(hourly(1, "cccccww") + hourly(2, "wwccccc")) is none
}

test "probes needn't report at the same moments" {
  expect completion(hourly(1, "cccccc") + hourly(2, "ccccc", 20)) == minute(260)
}

test "warmth on another probe or after completion does no harm" {
  cold = hourly(1, "ccccc") + hourly(2, "ccccc")
  expect completion(cold + hourly(3, "wwwww")) == minute(240)
  expect completion(cold + hourly(1, "w", 241)) == minute(240)
}

test "of two readings for one probe and time, the warm one counts" {
  cold = hourly(1, "ccccc") + hourly(2, "ccccc")
  for warm in [hourly(1, "w"), hourly(1, "..w"), hourly(1, "....w")] {
    expect completion(cold + warm) is none and completion(warm + cold) is none
  }
}

// A slow model, from the spec's words. It tries every start, for readings on a 20-minute grid.
fn model_completion(terms: Terms, readings: [Reading]) -> Moment? {
  for start in 0..1_000 by 20 {
    (from, until) = (minute(start), minute(start + 60 * terms.hours))
    if terms.probes.all(probe => model_qualifies(terms, readings, probe, from, until)) {
      return until
    }
  }

  none
}

fn model_qualifies(terms: Terms, all: [Reading], probe: Int, from: Moment, until: Moment) -> Bool {
  own = all.filter(reading => reading.probe == probe)
  first = own.map(reading => reading.at).filter(at => at <= from).max() else return false
  last = own.map(reading => reading.at).filter(at => at >= until).min() else return false
  own.filter(reading => first <= reading.at <= last).all(reading => {
    is_followed = own.any(next => 0s < next.at - reading.at <= 1m * terms.max_gap_minutes)
    reading.celsius < terms.below_celsius and (reading.at == last or is_followed)
  })
}

type Slot = Int where 0 <= it < 24
type Mishap = lost(Slot, Bool) | warm(Slot, Bool) | repeated(Slot, Bool)

// Two probes' cold readings, every 20 minutes, but for the mishaps.
fn readings_after(mishaps: [Mishap]) -> List<Reading> {
  reading_at =
    List.filled_by(48, i => Reading { at: minute(i / 2 * 20), probe: 1 + i % 2, celsius: 0 })
  var readings = copy reading_at
  for mishap in mishaps {
    (:lost(slot, is_second) | :warm(slot, is_second) | :repeated(slot, is_second)) = mishap
    reading = reading_at[2 * slot + if is_second { 1 } else { 0 }]
    match mishap {
      :lost(_, _) => readings.retain(other => other != reading)
      :warm(_, _) => readings.push(Reading { ..reading, celsius: 5 })
      :repeated(_, _) => readings.push(reading)
    }
  }

  readings
}

test "the verdict matches a slow model, in any order" (
  mishaps: List<Mishap>,
  seed: Int,
  is_strict: Bool,
) {
  terms = Terms { ..four_hours, hours: 2, max_gap_minutes: if is_strict { 20 } else { 40 } }
  var readings = readings_after(mishaps), rng = random.new(seed)
  stretch = find_stretch(terms, minute(0), readings)
  expect stretch.completed_at(terms) == model_completion(terms, readings)

  rng.shuffle(edit readings)
  expect find_stretch(terms, minute(0), readings) == stretch
}
