// What an order's readings show about its cargo and its probes. No verdict depends on this.
part trouble_claims

import json { Json }
import ./plan { Order, Transfers }
import ./progress { counts }
import ./state_spec { is_aboard }
import ./treatment { Celsius, Probe, Reading }
import ./treatment_spec { counted }
import ./trouble_lemmas as lemmas
import ./trouble_spec {
  has_its_rise, has_trouble, is_among, is_damage, is_sorted_by_rank, is_in_too_warm, is_last_heard,
  is_latest, is_newest_first, is_overheating, is_past_heat, is_trouble, is_warm_run, is_warmest,
  lists_findings, lists_latest, rank, starts_final_run, was_cold, was_warm,
}

// How far above its holding temperature fruit may go.
const holding_margin: Celsius = 2

// How much a probe that's too warm may warm up before planners are asked about it again.
const max_rise: Celsius = 2

const max_silence = 24h

pub type Kind = too_cold | too_warm | overheated | probe_lost | silent

// The kinds that each required probe can have, in the order that they're listed.
const probe_kinds: [Kind; 4] = [:too_cold, :too_warm, :overheated, :probe_lost]

pub data Trouble {
  kind: Kind,
  probe: Probe? = none,
  since: Moment,
  until: Moment? = none,
  celsius: Celsius? = none,
}

pub Trouble is Json { writes_null = true }

// A trouble, with what else an acknowledgement has to be checked against. Only the trouble is shown
// or saved.
pub data Finding {
  trouble: Trouble,
  // For `too_warm`, the last time from which its probe has risen by more than `max_rise`.
  rose_from: Moment? = none,
}

pub data Inspection {
  // Each required probe's last reading, if it has one, by probe number.
  latest: List<Reading>,
  // By kind, and then by probe number.
  findings: List<Finding>,
}

// The readings may be in any order, and may repeat or contradict each other.
pub fn inspect(
  order: Order,
  readings: [Reading],
  now: Moment,
  completed_at: Moment?,
) -> Inspection {
  spec aboard = counted(order, readings, now)
  claim lists_latest(order, aboard, result.latest)
  claim lists_findings(order, aboard, now, completed_at, result.findings)

  lasts = last_readings(order, readings, now)

  var latest = List<Reading>()
  for done, last in lasts {
    invariant every reading: Reading {
      latest.has(reading)
        == (reading.probe <= done
          and order.terms.probes.has(reading.probe)
          and lasts[reading.probe - 1] == reading)
    }

    if last is some(reading) and order.terms.probes.has(reading.probe) { latest.push(reading) }
  }

  Inspection { latest, findings: find_troubles(order, readings, now, completed_at, lasts) }
}

fn find_troubles(
  order: Order,
  readings: [Reading],
  now: Moment,
  completed_at: Moment?,
  lasts: [Reading?; 8],
) -> List<Finding> {
  spec aboard = counted(order, readings, now)
  proved require are_lasts(aboard, lasts)
  claim lists_findings(order, aboard, now, completed_at, result)

  is_open = order.status() is :open
  limit = order.temperatures.damage_limit_celsius
  damaging = readings.filter(reading => reading.celsius < limit and counts(order, reading, now))
  prove every found: Trouble {
    is_damage(order, damaging, found) == is_damage(order, aboard, found)
  } by {
    lemmas.only_cold_readings_damage(order, aboard, damaging, found)
  }

  heard_at = lasts.filter_map(last => last?.at).max() else order.loaded_at
  prove is_last_heard(order, aboard, none, heard_at)
  prove every reading in aboard { order.loaded_at <= reading.at }
  prove every at: Moment { is_last_heard(order, aboard, none, at) == (at == heard_at) }

  // These are found first, since `overheated` leaves out the readings that are in one.
  warm_runs = find_warm_runs(order, readings, now, completed_at, lasts)

  var findings = List<Finding>()
  for done, kind in probe_kinds {
    invariant every each: Trouble {
      is_among(findings, each)
        == (rank(each).0 < done and is_trouble(order, aboard, now, completed_at, each))
    }

    for probe in 1..9 {
      invariant is_sorted_by_rank(findings)
      invariant every each in findings { has_its_rise(aboard, each) }
      invariant every each: Trouble {
        is_among(findings, each)
          == (rank(each) < (done, probe) and is_trouble(order, aboard, now, completed_at, each))
      }

      if not order.terms.probes.has(probe) { continue }
      (last, warm_run) = (lasts[probe - 1], warm_runs[probe - 1])
      prove every at: Moment {
        is_last_heard(order, aboard, probe, at) == (at == (last?.at else order.loaded_at))
      }

      found: Finding? = match kind {
        :too_cold => too_cold(order, damaging, probe).map(trouble => Finding { trouble })
        :too_warm => warm_run
        :overheated => overheated(
          order,
          readings,
          now,
          proof_only(completed_at),
          probe,
          warm_run?.trouble.since,
        ).map(trouble => Finding { trouble })
        :probe_lost if is_open =>
          probe_lost(order, probe, last, heard_at).map(trouble => Finding { trouble })
        else => none
      }

      prove every each: Trouble {
        (found?.trouble == each)
          == (each.kind == kind
            and each.probe == probe
            and is_trouble(order, aboard, now, completed_at, each))
      }

      if found is some(finding) { findings.push(finding) }
    }
  }

  if is_open and now - heard_at > max_silence {
    findings.push(Finding { trouble: Trouble { kind: :silent, since: heard_at } })
  }

  findings
}

// Each probe's last reading, or its warmest if it has several at that time. Probe 1's is first.
fn last_readings(order: Order, readings: [Reading], now: Moment) -> [Reading?; 8] {
  spec aboard = counted(order, readings, now)
  claim are_lasts(aboard, result)

  var lasts: [Reading?; 8] = [none; 8]
  for done, reading in readings {
    invariant every i in 0..8 {
      if lasts[i] is some(last) { last.probe == i + 1 and aboard.has(last) }
    }

    invariant every seen in readings[..done] {
      if counts(order, seen, now) {
        lasts[seen.probe - 1] is some(last) and (seen.at, seen.celsius) <= (last.at, last.celsius)
      }
    }

    if not counts(order, reading, now) { continue }
    last = lasts[reading.probe - 1] else reading
    if (reading.at, reading.celsius) >= (last.at, last.celsius) {
      lasts[reading.probe - 1] = reading
    }
  }

  lasts
}

spec fn are_lasts(aboard: [Reading], lasts: [Reading?; 8]) -> Bool {
  (every reading in aboard { lasts[reading.probe - 1] is not none }) and every i in 0..8 {
    if lasts[i] is some(last) { last.probe == i + 1 and is_latest(aboard, last) }
  }
}

// One probe's readings from `until` backward, with one for each time. Where the probe has several
// at one time, the warmest stands for that time.
fn timeline(
  order: Order,
  readings: [Reading],
  now: Moment,
  probe: Probe,
  until: Moment,
) -> List<Reading> {
  spec aboard = counted(order, readings, now)
  claim is_newest_first(result)
  claim every kept in result {
    aboard.has(kept) and kept.probe == probe and kept.at <= until and is_warmest(aboard, kept)
  }

  claim every each in aboard {
    if each.probe == probe and each.at <= until {
      any kept in result { kept.at == each.at and kept.celsius >= each.celsius }
    }
  }

  var own = readings.filter(reading => {
    reading.at <= until and reading.probe == probe and counts(order, reading, now)
  })

  own.sort_by(reading => (reading.at, reading.celsius))
  own.reverse()
  prove every each in own {
    aboard.has(each) and each.probe == probe and each.at <= until
  }

  prove every each in aboard {
    if each.probe == probe and each.at <= until { own.has(each) }
  }

  proof lemmas.dedup_keeps_the_warmest(own)
  own.dedup_by(reading => reading.at)
  own
}

fn too_cold(order: Order, damaging: [Reading], probe: Probe) -> Trouble? {
  proved require every reading in damaging {
    reading.celsius < order.temperatures.damage_limit_celsius
  }

  claim every found: Trouble {
    (result == found)
      == (found.kind is :too_cold and found.probe == probe and is_damage(order, damaging, found))
  }

  own = damaging.filter(reading => reading.probe == probe)
  times = own.map(reading => reading.at)
  Trouble {
    kind: :too_cold,
    probe,
    since: try times.min(),
    until: times.max(),
    celsius: own.map(reading => reading.celsius).min(),
  }
}

// Each probe's `too_warm`, if it has one. Probe 1's is first.
fn find_warm_runs(
  order: Order,
  readings: [Reading],
  now: Moment,
  completed_at: Moment?,
  lasts: [Reading?; 8],
) -> [Finding?; 8] {
  spec aboard = counted(order, readings, now)
  proved require are_lasts(aboard, lasts)
  claim every i in 0..8 {
    is_too_warm_of(order, aboard, now, completed_at, i + 1, result[i])
  }

  var runs: [Finding?; 8] = [none; 8]
  for done, last in lasts {
    if order.status() is :open and last is some(reading) and order.terms.probes.has(reading.probe) {
      runs[done] = too_warm(order, readings, now, completed_at, reading)
    }
  }

  runs
}

spec fn is_too_warm_of(
  order: Order,
  aboard: [Reading],
  now: Moment,
  completed_at: Moment?,
  probe: Int,
  run: Finding?,
) -> Bool {
  (run is none or (run is some(found) and has_its_rise(aboard, found))) and every each: Trouble {
    (run?.trouble == each)
      == (each.kind is :too_warm
        and each.probe == probe
        and is_trouble(order, aboard, now, completed_at, each))
  }
}

fn too_warm(
  order: Order,
  readings: [Reading],
  now: Moment,
  completed_at: Moment?,
  last: Reading,
) -> Finding? {
  spec aboard = counted(order, readings, now)
  proved require is_latest(aboard, last)
  claim (result is not none) == was_warm(order, completed_at, aboard, last.probe, last.at)
  claim if result is some(found) { has_its_rise(aboard, found) }
  claim every found: Trouble {
    (result?.trouble == found)
      == (found.kind is :too_warm
        and found.probe == last.probe
        and is_warm_run(order, completed_at, aboard, found))
  }

  if not is_too_warm(order, completed_at, last) { return none }

  own = timeline(order, readings, now, last.probe, last.at)
  var since = last.at, highest = last.celsius
  for done, reading in own {
    invariant every each in own[..done] { each.at >= since }
    invariant since <= last.at
    invariant was_warm(order, completed_at, aboard, last.probe, since)
    invariant any each in aboard {
      each.probe == last.probe and each.at >= since and each.celsius == highest
    }

    invariant every each in aboard {
      if each.probe == last.probe and each.at >= since {
        each.celsius <= highest and was_warm(order, completed_at, aboard, last.probe, each.at)
      }
    }

    prove every each in aboard {
      if each.probe == last.probe and each.at < since {
        (each.at, each.celsius) <= (reading.at, reading.celsius)
      }
    }

    if not is_too_warm(order, completed_at, reading) { break }
    since = reading.at
    highest = max(highest, reading.celsius)
  }

  prove starts_final_run(order, completed_at, aboard, last.probe, since)
  run = Trouble { kind: :too_warm, probe: last.probe, since, until: last.at, celsius: highest }

  Finding { trouble: run, rose_from: last_rise(own) }
}

// The last time in a probe's timeline from which it has risen by more than `max_rise`.
fn last_rise(own: [Reading]) -> Moment? {
  proved require is_newest_first(own)
  claim every since: Moment {
    (result is some(from) and from >= since) == any low in own {
      low.at >= since and any high in own { high.at > low.at and high.celsius - low.celsius > 2 }
    }
  }

  var highest = try own.first()?.celsius
  for done, reading in own {
    invariant any each in own[..max(done, 1)] { each.celsius == highest }
    invariant every each in own[..done] { each.celsius <= highest }

    // No later time has a rise from it, so the first that's found is the last.
    invariant every low in own[..done] {
      every high in own {
        if high.at > low.at { high.celsius - low.celsius <= 2 }
      }
    }

    if highest - reading.celsius > max_rise { return reading.at }
    highest = max(highest, reading.celsius)
  }

  none
}

// Fruit is held to one limit at a time. That's the agreed temperature until its treatment is
// complete, and then its holding temperature.
fn is_too_warm(order: Order, completed_at: Moment?, reading: Reading) -> Bool {
  if completed_at is some(done) and reading.at > done {
    is_over_holding(order, reading)
  } else {
    order.terms.is_warm(reading)
  }
}

// `warm_since` is when the probe's `too_warm` starts, if it has one.
fn overheated(
  order: Order,
  readings: [Reading],
  now: Moment,
  completed_at: ProofOnly<Moment?>,
  probe: Probe,
  warm_since: Moment?,
) -> Trouble? {
  spec aboard = counted(order, readings, now)
  proved require every at: Moment {
    (warm_since is some(since) and since <= at)
      == is_in_too_warm(order, completed_at, aboard, probe, at)
  }

  claim every found: Trouble {
    (result == found)
      == (found.kind is :overheated
        and found.probe == probe
        and is_overheating(order, completed_at, aboard, found))
  }

  hot = readings.filter(reading => {
    reading.probe == probe
      and is_hot(order, reading)
      and counts(order, reading, now)
      and not (warm_since is some(since) and since <= reading.at)
  })

  last_hot_at = try hot.map(reading => reading.at).max()
  cooled_at = try first_cold_time(order, readings, now, probe, last_hot_at)
  heat = hot.filter(reading => reading.at > cooled_at)
  prove every reading in heat {
    aboard.has(reading) and is_past_heat(order, completed_at, aboard, probe, reading)
  }

  prove every reading in aboard {
    if is_past_heat(order, completed_at, aboard, probe, reading) { heat.has(reading) }
  }

  times = heat.map(reading => reading.at)
  spell = Trouble {
    kind: :overheated,
    probe,
    since: try times.min(),
    until: times.max(),
    celsius: heat.map(reading => reading.celsius).max(),
  }

  prove is_overheating(order, completed_at, aboard, spell)
  spell
}

// A hot reading is over both of the limits that `is_too_warm` chooses between. So it would be too
// warm at any stage of the voyage, and it's worth an alert even after the fruit has cooled.
fn is_hot(order: Order, reading: Reading) -> Bool {
  order.terms.is_warm(reading) and is_over_holding(order, reading)
}

fn is_over_holding(order: Order, reading: Reading) -> Bool {
  reading.celsius > order.temperatures.holding_celsius + holding_margin
}

// This looks no further than `until`, since most fruit is only hot in its first hours aboard.
fn first_cold_time(
  order: Order,
  readings: [Reading],
  now: Moment,
  probe: Probe,
  until: Moment,
) -> Moment? {
  spec aboard = counted(order, readings, now)
  claim if result is some(first) { was_cold(order, aboard, probe, first) }
  claim every reading in aboard {
    if reading.at < until and was_cold(order, aboard, probe, reading.at) {
      result is some(first) and first <= reading.at
    }
  }

  own = timeline(order, readings, now, probe, until)
  own.last_where(reading => not order.terms.is_warm(reading))?.at
}

// `heard_at` is the time of the last reading from any probe. Comparing with that, and not with the
// clock, tells a dead probe from an upload that's only late.
fn probe_lost(order: Order, probe: Probe, last: Reading?, heard_at: Moment) -> Trouble? {
  since = last?.at else order.loaded_at
  if heard_at - since <= order.terms.max_gap() { return none }
  Trouble { kind: :probe_lost, probe, since, until: heard_at }
}
