// What it means for an order to be in trouble. Only claims use this, and it calls none of the code
// that it judges. It only asks which readings exist, so their order can't matter.
import ./plan { Order }
import ./treatment { Probe, Reading }
import ./trouble { Finding, Kind, Trouble }

pub spec fn is_latest(aboard: [Reading], reading: Reading) -> Bool {
  aboard.has(reading) and every other in aboard {
    if other.probe == reading.probe {
      other.at < reading.at or (other.at == reading.at and other.celsius <= reading.celsius)
    }
  }
}

// `latest` has each required probe's last reading and no other, by probe number.
pub spec fn lists_latest(order: Order, aboard: [Reading], latest: [Reading]) -> Bool {
  (every j in 0..latest.size {
    every i in 0..j { latest[i].probe < latest[j].probe }
  })
    and every reading: Reading {
      latest.has(reading) == (order.terms.probes.has(reading.probe) and is_latest(aboard, reading))
    }
}

// `findings` has each of the order's troubles and no other, in order, and each with its rise.
pub spec fn lists_findings(
  order: Order,
  aboard: [Reading],
  now: Moment,
  completed_at: Moment?,
  findings: [Finding],
) -> Bool {
  is_sorted_by_rank(findings)
    and (every found in findings { has_its_rise(aboard, found) })
    and every trouble: Trouble {
      is_among(findings, trouble) == is_trouble(order, aboard, now, completed_at, trouble)
    }
}

pub spec fn is_among(findings: [Finding], trouble: Trouble) -> Bool {
  any found in findings { found.trouble == trouble }
}

pub spec fn is_trouble(
  order: Order,
  aboard: [Reading],
  now: Moment,
  completed_at: Moment?,
  found: Trouble,
) -> Bool {
  is_open = order.unloaded_at is none
  match found.kind {
    :too_cold => is_required(order, found) and is_damage(order, aboard, found)
    :too_warm =>
      is_open and is_required(order, found) and is_warm_run(order, completed_at, aboard, found)
    :overheated => is_required(order, found) and is_overheating(order, completed_at, aboard, found)
    :probe_lost => is_open and is_required(order, found) and is_lost(order, aboard, found)
    :silent => is_open and is_silence(order, aboard, now, found)
  }
}

pub spec fn has_trouble(findings: [Finding], kind: Kind, probe: Probe?) -> Bool {
  any found in findings { found.trouble.kind == kind and found.trouble.probe == probe }
}

pub spec fn is_required(order: Order, found: Trouble) -> Bool {
  found.probe is some(probe) and order.terms.probes.has(probe)
}

// By kind and then by probe number, with no two the same in both.
pub spec fn is_sorted_by_rank(findings: [Finding]) -> Bool {
  every j in 0..findings.size {
    every i in 0..j { rank(findings[i].trouble) < rank(findings[j].trouble) }
  }
}

// Where the trouble's kind comes in a list, counting from 0, and then its probe.
pub spec fn rank(found: Trouble) -> (Int, Int) {
  place = match found.kind {
    :too_cold => 0
    :too_warm => 1
    :overheated => 2
    :probe_lost => 3
    :silent => 4
  }

  (place, found.probe else 1)
}

pub spec fn is_damage(order: Order, aboard: [Reading], found: Trouble) -> Bool {
  opaque
  limit = order.temperatures.damage_limit_celsius
  found.probe is some(probe)
    and found.until is some(until)
    and found.celsius is some(lowest)
    and (any first in aboard {
      first.probe == probe and first.at == found.since and first.celsius < limit
    })
    and (any last in aboard {
      last.probe == probe and last.at == until and last.celsius < limit
    })
    and (any coldest in aboard { coldest.probe == probe and coldest.celsius == lowest })
    and every reading in aboard {
      if reading.probe == probe and reading.celsius < limit {
        found.since <= reading.at <= until and lowest <= reading.celsius
      }
    }
}

pub spec fn is_warm_run(
  order: Order,
  completed_at: Moment?,
  aboard: [Reading],
  found: Trouble,
) -> Bool {
  opaque
  found.probe is some(probe)
    and found.until is some(until)
    and found.celsius is some(highest)
    and starts_final_run(order, completed_at, aboard, probe, found.since)
    and is_last_heard(order, aboard, probe, until)
    and (any warmest in aboard {
      warmest.probe == probe and warmest.at >= found.since and warmest.celsius == highest
    })
    and every reading in aboard {
      if reading.probe == probe and reading.at >= found.since { reading.celsius <= highest }
    }
}

// The probe was too warm at `since` and each time after it, but not the time before.
pub spec fn starts_final_run(
  order: Order,
  completed_at: Moment?,
  aboard: [Reading],
  probe: Int,
  since: Moment,
) -> Bool {
  was_warm(order, completed_at, aboard, probe, since)
    and (every reading in aboard {
      if reading.probe == probe and reading.at > since {
        was_warm(order, completed_at, aboard, probe, reading.at)
      }
    })
    and ((every reading in aboard { reading.probe != probe or reading.at >= since })
      or any previous in aboard {
        previous.probe == probe
          and previous.at < since
          and not was_warm(order, completed_at, aboard, probe, previous.at)
          and every reading in aboard {
            reading.probe != probe or not previous.at < reading.at < since
          }
      })
}

pub spec fn was_warm(
  order: Order,
  completed_at: Moment?,
  aboard: [Reading],
  probe: Int,
  at: Moment,
) -> Bool {
  any reading in aboard {
    reading.probe == probe
      and reading.at == at
      and if at <= (completed_at else at) {
        not reading.celsius < order.terms.below_celsius
      } else {
        reading.celsius - order.temperatures.holding_celsius > 2
      }
  }
}

pub spec fn is_overheating(
  order: Order,
  completed_at: Moment?,
  aboard: [Reading],
  found: Trouble,
) -> Bool {
  opaque
  found.probe is some(probe)
    and found.until is some(until)
    and found.celsius is some(highest)
    and (any first in aboard {
      is_past_heat(order, completed_at, aboard, probe, first) and first.at == found.since
    })
    and (any last in aboard {
      is_past_heat(order, completed_at, aboard, probe, last) and last.at == until
    })
    and (any warmest in aboard {
      is_past_heat(order, completed_at, aboard, probe, warmest) and warmest.celsius == highest
    })
    and every reading in aboard {
      if is_past_heat(order, completed_at, aboard, probe, reading) {
        found.since <= reading.at <= until and reading.celsius <= highest
      }
    }
}

pub spec fn is_past_heat(
  order: Order,
  completed_at: Moment?,
  aboard: [Reading],
  probe: Int,
  reading: Reading,
) -> Bool {
  reading.probe == probe
    and not reading.celsius < order.terms.below_celsius
    and reading.celsius - order.temperatures.holding_celsius > 2
    and (any earlier in aboard {
      earlier.at < reading.at and was_cold(order, aboard, probe, earlier.at)
    })
    and not is_in_too_warm(order, completed_at, aboard, probe, reading.at)
}

// The probe has a `too_warm` that starts by then. It always runs to the probe's last reading.
pub spec fn is_in_too_warm(
  order: Order,
  completed_at: Moment?,
  aboard: [Reading],
  probe: Int,
  at: Moment,
) -> Bool {
  opaque
  order.unloaded_at is none and any run: Trouble {
    run.kind is :too_warm
      and run.probe == probe
      and run.since <= at
      and is_warm_run(order, completed_at, aboard, run)
  }
}

// The probe has a reading at that time, and even its warmest is below the agreed temperature.
pub spec fn was_cold(order: Order, aboard: [Reading], probe: Int, at: Moment) -> Bool {
  (any reading in aboard { reading.probe == probe and reading.at == at })
    and every reading in aboard {
      if reading.probe == probe and reading.at == at { reading.celsius < order.terms.below_celsius }
    }
}

// Only a `too_warm` has a rise.
pub spec fn has_its_rise(aboard: [Reading], found: Finding) -> Bool {
  opaque
  if found.trouble.kind is :too_warm and found.trouble.probe is some(probe) {
    is_last_rise(aboard, probe, found.rose_from)
  } else {
    found.rose_from is none
  }
}

// `rose_from` is the last time from which the probe has risen, or none if it never has.
pub spec fn is_last_rise(aboard: [Reading], probe: Int, rose_from: Moment?) -> Bool {
  every since: Moment {
    (rose_from is some(from) and from >= since) == has_risen(aboard, probe, since)
  }
}

// From `since` on, the probe has read more than 2 °C above its warmest reading of an earlier time.
pub spec fn has_risen(aboard: [Reading], probe: Int, since: Moment) -> Bool {
  opaque
  any low in aboard {
    low.probe == probe and low.at >= since and is_warmest(aboard, low) and any high in aboard {
      high.probe == probe and high.at > low.at and high.celsius - low.celsius > 2
    }
  }
}

pub spec fn is_warmest(aboard: [Reading], reading: Reading) -> Bool {
  every other in aboard {
    if other.probe == reading.probe and other.at == reading.at { other.celsius <= reading.celsius }
  }
}

pub spec fn is_newest_first(readings: [Reading]) -> Bool {
  every j in 0..readings.size {
    every i in 0..j { readings[i].at > readings[j].at }
  }
}

pub spec fn is_lost(order: Order, aboard: [Reading], found: Trouble) -> Bool {
  opaque
  found.celsius is none
    and found.until is some(until)
    and is_last_heard(order, aboard, found.probe, found.since)
    and is_last_heard(order, aboard, none, until)
    and until - found.since > 1m * order.terms.max_gap_minutes
}

pub spec fn is_silence(order: Order, aboard: [Reading], now: Moment, found: Trouble) -> Bool {
  found.probe is none
    and found.until is none
    and found.celsius is none
    and is_last_heard(order, aboard, none, found.since)
    and now - found.since > 24h
}

// `at` is the time of the probe's last reading, or of loading if it has none. With no probe, any
// will do.
pub spec fn is_last_heard(order: Order, aboard: [Reading], probe: Int?, at: Moment) -> Bool {
  (at == order.loaded_at
      or any last in aboard { last.probe == (probe else last.probe) and last.at == at })
    and every reading in aboard {
      if reading.probe == (probe else reading.probe) { reading.at <= at }
    }
}
