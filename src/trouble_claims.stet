// What planners rely on, beyond what `inspect` itself claims.
part of trouble

// Findings only depend on which readings were taken with the cargo aboard. They ignore their order
// and repeats, and the readings of the container's other cargoes.
pub proof fn same_readings_aboard_give_same_findings(
  order: Order,
  one: [Reading],
  other: [Reading],
  now: Moment,
) {
  require every reading: Reading {
    if is_aboard(order, reading.at) and reading.at <= now { one.has(reading) == other.has(reading) }
  }

  spec completed_at = progress.assess(order, one, now).stretch.completed_at(order.terms)
  claim completed_at == progress.assess(order, other, now).stretch.completed_at(order.terms)
  claim inspect(order, one, now, completed_at) == inspect(order, other, now, completed_at)

  progress.same_readings_aboard_give_same_verdict(order, one, other, now)
  (first, second) = (counted(order, one, now), counted(order, other, now))
  prove every reading: Reading { first.has(reading) == second.has(reading) }
  prove every found: Trouble {
    is_trouble(order, first, now, completed_at, found)
      == is_trouble(order, second, now, completed_at, found)
  } by {
    lemmas.same_trouble(order, first, second, now, completed_at, found)
    lemmas.same_trouble(order, second, first, now, completed_at, found)
  }

  (in_one, in_other) =
    (inspect(order, one, now, completed_at), inspect(order, other, now, completed_at))
  same_members_sorted(in_one.latest, in_other.latest, (a, b) => a.probe < b.probe)
  lemmas.same_findings(first, second, in_one.findings, in_other.findings)
  same_members_sorted(
    in_one.findings,
    in_other.findings,
    (a, b) => rank(a.trouble) < rank(b.trouble),
  )
}

// Findings ignore an order's transfers, and so their pre-cooling.
pub proof fn transfers_change_no_finding(
  order: Order,
  transfers: Transfers,
  readings: [Reading],
  now: Moment,
  completed_at: Moment?,
) {
  spec changed = Order { ..order, transfers }
  claim inspect(changed, readings, now, completed_at) == inspect(order, readings, now, completed_at)
}

// No trouble goes unreported. This also shows that the definitions can be met.
pub proof fn no_trouble_is_missed(
  order: Order,
  readings: [Reading],
  now: Moment,
  completed_at: Moment?,
  probe: Probe,
) {
  require order.terms.probes.has(probe)

  spec aboard = counted(order, readings, now)
  spec findings = inspect(order, readings, now, completed_at).findings
  spec is_open = order.unloaded_at is none
  claim every reading in aboard {
    if reading.probe == probe and reading.celsius < order.temperatures.damage_limit_celsius {
      has_trouble(findings, :too_cold, probe)
    }
  }

  claim every last in aboard {
    if is_open
        and last.probe == probe
        and is_latest(aboard, last)
        and was_warm(order, completed_at, aboard, probe, last.at) {
      has_trouble(findings, :too_warm, probe)
    }
  }

  claim every other in aboard {
    if is_open
        and other.at - order.loaded_at > 1m * order.terms.max_gap_minutes
        and (every own in aboard {
          own.probe != probe or other.at - own.at > 1m * order.terms.max_gap_minutes
        }) {
      has_trouble(findings, :probe_lost, probe)
    }
  }

  claim if is_open
      and now - order.loaded_at > 24h
      and (every reading in aboard { now - reading.at > 24h }) {
    has_trouble(findings, :silent, none)
  }

  // These name the troubles that the claims say exist.
  damaging = aboard.filter(reading => reading.celsius < order.temperatures.damage_limit_celsius)
  if too_cold(order, damaging, probe) is some(found) {
    lemmas.only_cold_readings_damage(order, aboard, damaging, found)
    prove is_among(findings, found)
  }

  if is_open {
    own_last = last_readings(order, readings, now)[probe - 1]
    if own_last is some(reading)
        and too_warm(order, readings, now, completed_at, reading) is some(found) {
      prove is_among(findings, found.trouble)
    }

    heard_at = aboard.map(reading => reading.at).max() else order.loaded_at
    prove is_last_heard(order, aboard, none, heard_at)
    prove is_last_heard(order, aboard, probe, own_last?.at else order.loaded_at)
    if probe_lost(order, probe, own_last, heard_at) is some(found) {
      prove is_among(findings, found)
    }

    prove if now - heard_at > 24h {
      is_among(findings, Trouble { kind: :silent, since: heard_at })
    }
  }
}

// Once a required probe has been cold, planners hear of each hot reading from it, whatever it reads
// afterward and whether or not the order is still open.
pub proof fn no_heat_is_forgotten(
  order: Order,
  readings: [Reading],
  now: Moment,
  completed_at: Moment?,
  cold_at: Moment,
  hot: Reading,
) {
  spec aboard = counted(order, readings, now)

  require aboard.has(hot), order.terms.probes.has(hot.probe)
  require was_cold(order, aboard, hot.probe, cold_at), cold_at < hot.at
  require hot.celsius >= order.terms.below_celsius
  require hot.celsius - order.temperatures.holding_celsius > 2

  claim any finding in inspect(order, readings, now, completed_at).findings {
    finding.trouble.probe == hot.probe
      and (finding.trouble.until is some(until) and finding.trouble.since <= hot.at <= until)
      and (finding.trouble.celsius is some(highest) and highest >= hot.celsius)
  }

  // This names the trouble that the claim says exists, if `too_warm` doesn't have the reading.
  heat = aboard.filter(reading => is_past_heat(order, completed_at, aboard, hot.probe, reading))
  times = heat.map(reading => reading.at)
  if not is_in_too_warm(order, completed_at, aboard, hot.probe, hot.at) {
    prove heat.has(hot)
    found = Trouble {
      kind: :overheated,
      probe: hot.probe,
      since: times.min() else hot.at,
      until: times.max(),
      celsius: heat.map(reading => reading.celsius).max(),
    }

    prove is_overheating(order, completed_at, aboard, found)
  }
}
