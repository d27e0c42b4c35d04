// A slow, plain model of an order's troubles, which shares no code with trouble.stet.
import ./plan { Order }
import ./treatment { Celsius, Probe, Reading }
import ./trouble { Finding, Inspection, Trouble }

// These are at and around the limits of `scenes.sample_order`.
pub table Level     | celsius: Celsius {
  frozen            | -6
  just_damaging     | -1.01
  damage_limit      | -1
  just_cold         | 1.1
  agreed            | 1.11
  holding_limit     | 6
  just_over_holding | 6.01
  hot               | 9
}

pub type HoursAboard = Int where -1 <= it <= 6
pub type FittedProbe = Int where 1 <= it <= 3

// A reading to draw, from few enough values that ties and edges are common.
pub data Sample { hours: HoursAboard, probe: FittedProbe, level: Level }

pub fn Sample.reading(self, start: Moment) -> Reading {
  Reading { at: start + 1h * @hours, probe: @probe, celsius: @level.celsius }
}

pub fn inspection(
  order: Order,
  readings: [Reading],
  now: Moment,
  completed_at: Moment?,
) -> Inspection {
  aboard = readings
    .filter(each => order.loaded_at <= each.at <= now and each.at <= (order.unloaded_at else now))
    .sorted_by(each => each.at)

  var latest = List<Reading>(), troubles = List<Trouble>(), rises = Map<Int, Moment>()
  for probe in order.terms.probes {
    own = aboard.filter(each => each.probe == probe)
    cold = own.filter(each => each.celsius < order.temperatures.damage_limit_celsius)
    if cold.map(each => each.celsius).min() is some(lowest) {
      troubles.push(spanning(:too_cold, probe, cold, lowest))
    }

    warmest =
      own.filter(each => own.all(other => other.at != each.at or other.celsius <= each.celsius))
    if warmest.last() is some(last) { latest.push(last) }

    last_fine = warmest.find_last_where(each => is_fine(order, completed_at, each)) else -1
    run = warmest[last_fine + 1..]
    if run.map(each => each.celsius).max() is some(highest) {
      troubles.push(spanning(:too_warm, probe, run, highest))
      if last_rise(warmest) is some(from) { rises[probe] = from }
    }

    first_cold =
      warmest.find_where(each => each.celsius < order.terms.below_celsius) else warmest.size
    heat = warmest[first_cold..].filter(each => {
      each.celsius >= order.terms.below_celsius
        and each.celsius - order.temperatures.holding_celsius > 2
        and not (order.unloaded_at is none and run.has(each))
    })

    if heat.map(each => each.celsius).max() is some(highest) {
      troubles.push(spanning(:overheated, probe, heat, highest))
    }

    since = own.last()?.at else order.loaded_at
    until = aboard.last()?.at else continue
    if until > since + 1m * order.terms.max_gap_minutes {
      troubles.push(Trouble { kind: :probe_lost, probe, since, until })
    }
  }

  since = aboard.last()?.at else order.loaded_at
  if now > since + 24h { troubles.push(Trouble { kind: :silent, since }) }
  if order.unloaded_at is not none {
    troubles.retain(each => each.kind is :too_cold | :overheated)
  }

  findings = troubles.sorted_by(each => (Int(each.kind), each.probe else 1)).map(each => Finding {
    trouble: each,
    rose_from: if each.kind is :too_warm { rises.get(each.probe else 1) } else { none },
  })

  Inspection { latest: latest.sorted_by(each => each.probe), findings }
}

fn last_rise(warmest: [Reading]) -> Moment? {
  warmest.last_where(
    low => warmest.any(high => high.at > low.at and high.celsius > low.celsius + 2)
  )?.at
}

fn is_fine(order: Order, completed_at: Moment?, reading: Reading) -> Bool {
  if reading.at <= (completed_at else reading.at) {
    return reading.celsius < order.terms.below_celsius
  }

  reading.celsius - order.temperatures.holding_celsius <= 2
}

fn spanning(kind: trouble.Kind, probe: Probe, run: [Reading], celsius: Celsius) -> Trouble {
  Trouble { kind, probe, since: run[0].at, until: run[run.size - 1].at, celsius }
}
