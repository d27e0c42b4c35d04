// What an order's readings show about its cargo and its probes. No verdict depends on this.
import json { Json }
import ./plan { Order }
import ./progress
import ./treatment { Celsius, Probe, Reading }

// How far above its holding temperature treated fruit may go.
const holding_margin: Celsius = 2

const max_silence = 24h

pub type Kind = too_cold | too_warm | probe_lost | silent

pub data Trouble {
  kind: Kind,
  probe: Probe? = none,
  since: Moment,
  until: Moment? = none,
  celsius: Celsius? = none,
}

pub Trouble is Json { writes_null = true }

pub data Findings {
  // Each required probe's last reading, if it has one, by probe number.
  latest: List<Reading>,
  // By kind, and then by probe number.
  troubles: List<Trouble>,
}

// The readings may be in any order, and may repeat or contradict each other.
pub fn inspect(order: Order, readings: [Reading], now: Moment, completed_at: Moment?) -> Findings {
  cutoff = progress.counts_until(order, now)
  lasts = last_readings(readings, order.loaded_at, cutoff)
  probes = order.terms.probes.sorted()
  latest = probes.filter_map(probe => lasts[probe - 1])

  damaging = readings.filter(reading => {
    reading.celsius < order.temperatures.damage_limit_celsius
      and order.loaded_at <= reading.at <= cutoff
  })

  var troubles = probes.filter_map(probe => too_cold(damaging, probe))
  if order.status() is :unloaded { return Findings { latest, troubles } }

  troubles += latest.filter_map(last => too_warm(order, completed_at, readings, last))

  heard_at = lasts.filter_map(last => last?.at).max() else order.loaded_at
  if completed_at is none {
    troubles += probes.filter_map(probe => probe_lost(order, probe, lasts[probe - 1], heard_at))
  }

  if now - heard_at > max_silence { troubles.push(Trouble { kind: :silent, since: heard_at }) }

  Findings { latest, troubles }
}

// Each probe's last reading from `from` to `until`, or its warmest if it has several at that time.
// Probe 1's is first.
fn last_readings(readings: [Reading], from: Moment, until: Moment) -> [Reading?; 8] {
  var lasts: [Reading?; 8] = [none; 8]
  for reading in readings {
    if not from <= reading.at <= until { continue }
    last = lasts[reading.probe - 1] else reading
    if (reading.at, reading.celsius) >= (last.at, last.celsius) {
      lasts[reading.probe - 1] = reading
    }
  }

  lasts
}

fn too_cold(damaging: [Reading], probe: Probe) -> Trouble? {
  own = damaging.filter(reading => reading.probe == probe)
  times = own.map(reading => reading.at)
  Trouble {
    kind: :too_cold,
    probe,
    since: try times.min(),
    until: times.max(),
    celsius: own.map(reading => reading.celsius).min(),
  }
}

// `last` is a probe's last reading.
fn too_warm(order: Order, completed_at: Moment?, readings: [Reading], last: Reading) -> Trouble? {
  if not is_too_warm(order, completed_at, last) { return none }

  var own = readings.filter(reading => {
    reading.probe == last.probe and order.loaded_at <= reading.at < last.at
  })

  own.sort_by(reading => (reading.at, reading.celsius))

  // Going backward, each time's warmest reading comes first, and stands for the rest.
  var since = last.at, highest = last.celsius
  for reading in reverse own {
    if reading.at == since { continue }
    if not is_too_warm(order, completed_at, reading) { break }
    since = reading.at
    highest = max(highest, reading.celsius)
  }

  Trouble { kind: :too_warm, probe: last.probe, since, until: last.at, celsius: highest }
}

fn is_too_warm(order: Order, completed_at: Moment?, reading: Reading) -> Bool {
  if completed_at is some(done) and reading.at > done {
    reading.celsius > order.temperatures.holding_celsius + holding_margin
  } else {
    reading.celsius >= order.terms.below_celsius
  }
}

// `heard_at` is the time of the last reading from any probe. Comparing with that, and not with the
// clock, tells a dead probe from an upload that's only late.
fn probe_lost(order: Order, probe: Probe, last: Reading?, heard_at: Moment) -> Trouble? {
  since = last?.at else order.loaded_at
  if heard_at - since <= order.terms.max_gap() { return none }
  Trouble { kind: :probe_lost, probe, since, until: heard_at }
}
