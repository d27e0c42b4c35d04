// What an order's readings show about its cargo and its probes. No verdict depends on this.
part trouble_claims

import json { Json }
import ./plan { Order, Transfers }
import ./progress
import ./state_spec { is_aboard }
import ./treatment { Celsius, Probe, Reading }
import ./trouble_lemmas as lemmas
import ./trouble_spec {
  has_its_rise, has_trouble, is_among, is_damage, is_in_order, is_in_too_warm, is_last_heard,
  is_last_rise, is_latest, is_overheating, is_past_heat, is_trouble, is_warm_run, is_warmest,
  lists_findings, lists_latest, rank, starts_final_run, taken_aboard, was_cold, was_warm,
}

// How far above its holding temperature fruit may go.
const holding_margin: Celsius = 2

// How much a probe that's too warm may warm up before planners are asked about it again.
const max_rise: Celsius = 2

const max_silence = 24h

pub type Kind = too_cold | too_warm | overheated | probe_lost | silent

// The kinds that each required probe can have, in the order that they're listed.
const probe_kinds: [Kind; 4] = [:too_cold, :too_warm, :overheated, :probe_lost]

pub data Trouble {
  kind: Kind,
  probe: Probe? = none,
  since: Moment,
  until: Moment? = none,
  celsius: Celsius? = none,
}

pub Trouble is Json { writes_null = true }

// A trouble, with what else an acknowledgement has to be checked against. Only the trouble is shown
// or saved.
pub data Finding {
  trouble: Trouble,
  // For `too_warm`, the last time from which its probe has risen by more than `max_rise`.
  rose_from: Moment? = none,
}

pub data Inspection {
  // Each required probe's last reading, if it has one, by probe number.
  latest: List<Reading>,
  // By kind, and then by probe number.
  findings: List<Finding>,
}

// The readings may be in any order, and may repeat or contradict each other.
pub fn inspect(
  order: Order,
  readings: [Reading],
  now: Moment,
  completed_at: Moment?,
) -> Inspection {
  spec aboard = taken_aboard(order, readings, now)
  claim lists_latest(order, aboard, result.latest)
  claim lists_findings(order, aboard, now, completed_at, result.findings)

  lasts = last_readings(order, readings, now)

  var latest = List<Reading>()
  for done, last in lasts {
    invariant every reading: Reading {
      latest.has(reading)
        == (reading.probe <= done
          and order.terms.probes.has(reading.probe)
          and lasts[reading.probe - 1] == reading)
    }

    if last is some(reading) and order.terms.probes.has(reading.probe) { latest.push(reading) }
  }

  Inspection { latest, findings: find_troubles(order, readings, now, completed_at, lasts) }
}

fn find_troubles(
  order: Order,
  readings: [Reading],
  now: Moment,
  completed_at: Moment?,
  lasts: [Reading?; 8],
) -> List<Finding> {
  spec aboard = taken_aboard(order, readings, now)
  proved require are_lasts(aboard, lasts)
  claim lists_findings(order, aboard, now, completed_at, result)

  is_open = order.status() is :open
  limit = order.temperatures.damage_limit_celsius
  damaging = readings.filter(reading => reading.celsius < limit and counts(order, reading, now))
  prove every found: Trouble {
    is_damage(order, damaging, found) == is_damage(order, aboard, found)
  } by {
    lemmas.only_cold_readings_damage(order, aboard, damaging, found)
  }

  heard_at = lasts.filter_map(last => last?.at).max() else order.loaded_at
  prove is_last_heard(order, aboard, none, heard_at)
  prove every reading in aboard { order.loaded_at <= reading.at }
  prove every at: Moment { is_last_heard(order, aboard, none, at) == (at == heard_at) }

  var findings = List<Finding>()
  for done, kind in probe_kinds {
    invariant every each: Trouble {
      is_among(findings, each)
        == (rank(each) < 10 * done and is_trouble(order, aboard, now, completed_at, each))
    }

    for probe in 1..9 {
      invariant is_in_order(findings)
      invariant every each in findings { has_its_rise(aboard, each) }
      invariant every each: Trouble {
        is_among(findings, each)
          == (rank(each) < 10 * done + probe and is_trouble(order, aboard, now, completed_at, each))
      }

      if not order.terms.probes.has(probe) { continue }
      last = lasts[probe - 1]
      prove every at: Moment {
        is_last_heard(order, aboard, probe, at) == (at == (last?.at else order.loaded_at))
      }

      found: Finding? = match kind {
        :too_cold => too_cold(order, damaging, probe).map(trouble => Finding { trouble })
        :too_warm if is_open and last is some(reading) =>
          too_warm(order, readings, now, completed_at, reading)
        :overheated => {
          run = findings.first_where(
            it => it.trouble.kind is :too_warm and it.trouble.probe == probe
          )
          overheated(order, readings, now, proof_only(completed_at), probe, run?.trouble.since)
            .map(trouble => Finding { trouble })
        }
        :probe_lost if is_open =>
          probe_lost(order, probe, last, heard_at).map(trouble => Finding { trouble })
        else => none
      }

      prove every each: Trouble {
        (found?.trouble == each)
          == (each.kind == kind
            and each.probe == probe
            and is_trouble(order, aboard, now, completed_at, each))
      }

      if found is some(finding) { findings.push(finding) }
    }
  }

  if is_open and now - heard_at > max_silence {
    findings.push(Finding { trouble: Trouble { kind: :silent, since: heard_at } })
  }

  findings
}

fn counts(order: Order, reading: Reading, now: Moment) -> Bool {
  order.loaded_at <= reading.at <= progress.counts_until(order, now)
}

// Each probe's last reading, or its warmest if it has several at that time. Probe 1's is first.
fn last_readings(order: Order, readings: [Reading], now: Moment) -> [Reading?; 8] {
  spec aboard = taken_aboard(order, readings, now)
  claim are_lasts(aboard, result)

  var lasts: [Reading?; 8] = [none; 8]
  for done, reading in readings {
    invariant every i in 0..8 {
      if lasts[i] is some(last) { last.probe == i + 1 and aboard.has(last) }
    }

    invariant every seen in readings[..done] {
      if counts(order, seen, now) {
        lasts[seen.probe - 1] is some(last) and (seen.at, seen.celsius) <= (last.at, last.celsius)
      }
    }

    if not counts(order, reading, now) { continue }
    last = lasts[reading.probe - 1] else reading
    if (reading.at, reading.celsius) >= (last.at, last.celsius) {
      lasts[reading.probe - 1] = reading
    }
  }

  lasts
}

spec fn are_lasts(aboard: [Reading], lasts: [Reading?; 8]) -> Bool {
  (every reading in aboard { lasts[reading.probe - 1] is not none }) and every i in 0..8 {
    if lasts[i] is some(last) { last.probe == i + 1 and is_latest(aboard, last) }
  }
}

// One probe's readings, by time and then by temperature.
fn sorted_readings(order: Order, readings: [Reading], now: Moment, probe: Probe) -> List<Reading> {
  spec aboard = taken_aboard(order, readings, now)
  claim every each in result { aboard.has(each) and each.probe == probe }
  claim every each in aboard {
    if each.probe == probe { result.has(each) }
  }

  claim every j in 0..result.size {
    every i in 0..j {
      (result[i].at, result[i].celsius) <= (result[j].at, result[j].celsius)
    }
  }

  var own = readings.filter(reading => reading.probe == probe and counts(order, reading, now))
  own.sort_by(reading => (reading.at, reading.celsius))
  own
}

fn too_cold(order: Order, damaging: [Reading], probe: Probe) -> Trouble? {
  proved require every reading in damaging {
    reading.celsius < order.temperatures.damage_limit_celsius
  }

  claim every found: Trouble {
    (result == found)
      == (found.kind is :too_cold and found.probe == probe and is_damage(order, damaging, found))
  }

  own = damaging.filter(reading => reading.probe == probe)
  times = own.map(reading => reading.at)
  Trouble {
    kind: :too_cold,
    probe,
    since: try times.min(),
    until: times.max(),
    celsius: own.map(reading => reading.celsius).min(),
  }
}

fn too_warm(
  order: Order,
  readings: [Reading],
  now: Moment,
  completed_at: Moment?,
  last: Reading,
) -> Finding? {
  spec aboard = taken_aboard(order, readings, now)
  proved require is_latest(aboard, last)
  claim (result is not none) == was_warm(order, completed_at, aboard, last.probe, last.at)
  claim if result is some(found) { has_its_rise(aboard, found) }
  claim every found: Trouble {
    (result?.trouble == found)
      == (found.kind is :too_warm
        and found.probe == last.probe
        and is_warm_run(order, completed_at, aboard, found))
  }

  if not is_too_warm(order, completed_at, last) { return none }

  own = sorted_readings(order, readings, now, last.probe)

  // Going backward, each time's warmest reading comes first, and stands for the rest.
  var since = last.at, highest = last.celsius
  for left, reading in reverse own {
    invariant every each in own[..left] { each.at <= since }
    invariant every each in own[left..] { each.at >= since }
    invariant was_warm(order, completed_at, aboard, last.probe, since)
    invariant any each in aboard {
      each.probe == last.probe and each.at >= since and each.celsius == highest
    }

    invariant every each in aboard {
      if each.probe == last.probe and each.at >= since {
        each.celsius <= highest and was_warm(order, completed_at, aboard, last.probe, each.at)
      }
    }

    if reading.at == since { continue }
    prove every each in own {
      if each.at < since { (each.at, each.celsius) <= (reading.at, reading.celsius) }
    }

    if not is_too_warm(order, completed_at, reading) { break }
    since = reading.at
    highest = max(highest, reading.celsius)
  }

  prove starts_final_run(order, completed_at, aboard, last.probe, since)
  run = Trouble { kind: :too_warm, probe: last.probe, since, until: last.at, celsius: highest }
  prove every found: Trouble {
    if found.kind is :too_warm
        and found.probe == last.probe
        and is_warm_run(order, completed_at, aboard, found) {
      found == run
    }
  }

  Finding { trouble: run, rose_from: last_rise(order, readings, now, last.probe) }
}

fn is_too_warm(order: Order, completed_at: Moment?, reading: Reading) -> Bool {
  if completed_at is some(done) and reading.at > done {
    reading.celsius > order.temperatures.holding_celsius + holding_margin
  } else {
    reading.celsius >= order.terms.below_celsius
  }
}

// `warm_since` is when the probe's `too_warm` starts, if it has one.
fn overheated(
  order: Order,
  readings: [Reading],
  now: Moment,
  completed_at: ProofOnly<Moment?>,
  probe: Probe,
  warm_since: Moment?,
) -> Trouble? {
  spec aboard = taken_aboard(order, readings, now)
  proved require every at: Moment {
    (warm_since is some(since) and since <= at)
      == is_in_too_warm(order, completed_at, aboard, probe, at)
  }

  claim every found: Trouble {
    (result == found)
      == (found.kind is :overheated
        and found.probe == probe
        and is_overheating(order, completed_at, aboard, found))
  }

  hot = readings.filter(reading => {
    reading.probe == probe
      and is_hot(order, reading)
      and counts(order, reading, now)
      and not (warm_since is some(since) and since <= reading.at)
  })

  last_hot_at = try hot.map(reading => reading.at).max()
  cooled_at = try first_cold_time(order, readings, now, probe, last_hot_at)
  heat = hot.filter(reading => reading.at > cooled_at)
  prove every reading in heat {
    aboard.has(reading) and is_past_heat(order, completed_at, aboard, probe, reading)
  }

  prove every reading in aboard {
    if is_past_heat(order, completed_at, aboard, probe, reading) { heat.has(reading) }
  }

  times = heat.map(reading => reading.at)
  spell = Trouble {
    kind: :overheated,
    probe,
    since: try times.min(),
    until: times.max(),
    celsius: heat.map(reading => reading.celsius).max(),
  }

  prove is_overheating(order, completed_at, aboard, spell)
  spell
}

fn is_hot(order: Order, reading: Reading) -> Bool {
  reading.celsius >= order.terms.below_celsius
    and reading.celsius > order.temperatures.holding_celsius + holding_margin
}

// A time is only cold if its warmest reading is. This looks no further than `until`, since most
// fruit is only hot in its first hours aboard.
fn first_cold_time(
  order: Order,
  readings: [Reading],
  now: Moment,
  probe: Probe,
  until: Moment,
) -> Moment? {
  spec aboard = taken_aboard(order, readings, now)
  claim if result is some(first) { was_cold(order, aboard, probe, first) }
  claim every reading in aboard {
    if reading.at < until and was_cold(order, aboard, probe, reading.at) {
      result is some(first) and first <= reading.at
    }
  }

  own = readings.filter(reading => {
    reading.at < until and reading.probe == probe and counts(order, reading, now)
  })

  warm = own.filter(reading => reading.celsius >= order.terms.below_celsius)
  warm_times = Set.of(warm.map(reading => reading.at))
  prove every reading in own { aboard.has(reading) }
  prove every reading in aboard {
    if reading.at < until and reading.probe == probe { own.has(reading) }
  }

  prove every reading in own {
    if warm_times.has(reading.at) {
      any other in warm { other.at == reading.at }
    }
  }

  own.map(reading => reading.at).filter(at => not warm_times.has(at)).min()
}

// `heard_at` is the time of the last reading from any probe. Comparing with that, and not with the
// clock, tells a dead probe from an upload that's only late.
fn probe_lost(order: Order, probe: Probe, last: Reading?, heard_at: Moment) -> Trouble? {
  since = last?.at else order.loaded_at
  if heard_at - since <= order.terms.max_gap() { return none }
  Trouble { kind: :probe_lost, probe, since, until: heard_at }
}

fn last_rise(order: Order, readings: [Reading], now: Moment, probe: Probe) -> Moment? {
  spec aboard = taken_aboard(order, readings, now)
  claim is_last_rise(aboard, probe, result)

  own = sorted_readings(order, readings, now, probe)
  last = try own.last()

  // Going backward, each time's warmest reading comes first, and stands for the rest.
  var reached = last.at, highest = last.celsius
  for left, reading in reverse own {
    invariant every each in own[..left] { each.at <= reached }
    invariant every each in own[left..] { each.at >= reached }
    invariant any each in own { each.at >= reached and each.celsius == highest }
    invariant every each in own {
      if each.at >= reached { each.celsius <= highest }
    }

    invariant every low in own {
      every high in own {
        if reached <= low.at < high.at and is_warmest(aboard, low) {
          high.celsius - low.celsius <= 2
        }
      }
    }

    if reading.at == reached { continue }
    prove every each in own {
      if each.at < reached { (each.at, each.celsius) <= (reading.at, reading.celsius) }
    }

    prove aboard.has(reading) and is_warmest(aboard, reading)
    if highest - reading.celsius > max_rise { return reading.at }
    reached = reading.at
    highest = max(highest, reading.celsius)
  }

  none
}
