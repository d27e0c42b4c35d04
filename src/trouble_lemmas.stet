// Consequences of the definitions in trouble_spec.stet, for the proofs in trouble.stet.
import ./plan { Order }
import ./treatment { Reading }
import ./trouble { Finding, Trouble }
import ./trouble_spec {
  has_its_rise, has_risen, is_among, is_damage, is_in_too_warm, is_newest_first, is_past_heat,
  is_trouble,
}

pub proof fn only_cold_readings_damage(
  order: Order,
  aboard: [Reading],
  cold: [Reading],
  found: Trouble,
) {
  require every reading in cold {
    aboard.has(reading) and reading.celsius < order.temperatures.damage_limit_celsius
  }

  require every reading in aboard {
    cold.has(reading) or reading.celsius >= order.temperatures.damage_limit_celsius
  }

  claim is_damage(order, cold, found) == is_damage(order, aboard, found)
}

pub proof fn dedup_keeps_the_warmest(sorted: [Reading]) {
  decreases sorted.size
  require every j in 0..sorted.size {
    every i in 0..j {
      (sorted[i].at, sorted[i].celsius) >= (sorted[j].at, sorted[j].celsius)
    }
  }

  spec left = sorted.deduped_by(reading => reading.at)
  claim is_newest_first(left)
  claim every kept in left { sorted.has(kept) }
  claim every each in sorted {
    any kept in left { kept.at == each.at and kept.celsius >= each.celsius }
  }

  if sorted.size > 0 { dedup_keeps_the_warmest(sorted[..sorted.size - 1]) }
}

pub proof fn same_trouble(
  order: Order,
  one: [Reading],
  other: [Reading],
  now: Moment,
  completed_at: Moment?,
  found: Trouble,
) {
  require every reading in one { other.has(reading) }, every reading in other { one.has(reading) }
  claim if is_trouble(order, one, now, completed_at, found) {
    is_trouble(order, other, now, completed_at, found)
  }

  if found.kind is :overheated and found.probe is some(probe) {
    prove every reading: Reading {
      is_past_heat(order, completed_at, one, probe, reading)
        == is_past_heat(order, completed_at, other, probe, reading)
    } by {
      same_too_warm(order, one, other, completed_at, probe, reading.at)
      same_too_warm(order, other, one, completed_at, probe, reading.at)
    }
  }
}

proof fn same_too_warm(
  order: Order,
  one: [Reading],
  other: [Reading],
  completed_at: Moment?,
  probe: Int,
  at: Moment,
) {
  require every reading in one { other.has(reading) }, every reading in other { one.has(reading) }
  claim if is_in_too_warm(order, completed_at, one, probe, at) {
    is_in_too_warm(order, completed_at, other, probe, at)
  }
}

pub proof fn same_findings(
  one: [Reading],
  other: [Reading],
  in_one: [Finding],
  in_other: [Finding],
) {
  require every reading in one { other.has(reading) }, every reading in other { one.has(reading) }
  require every found in in_one { has_its_rise(one, found) }
  require every found in in_other { has_its_rise(other, found) }
  require every trouble: Trouble { is_among(in_one, trouble) == is_among(in_other, trouble) }
  claim every found: Finding { in_one.has(found) == in_other.has(found) }

  prove every a in in_one {
    every b in in_other {
      if a.trouble == b.trouble { a == b }
    }
  } by {
    same_rise(one, other, a, b)
  }
}

// A trouble only has one rise, whichever list of the same readings it's found from.
pub proof fn same_rise(one: [Reading], other: [Reading], in_one: Finding, in_other: Finding) {
  require every reading in one { other.has(reading) }, every reading in other { one.has(reading) }
  claim if in_one.trouble == in_other.trouble
      and has_its_rise(one, in_one)
      and has_its_rise(other, in_other) {
    in_one == in_other
  }

  prove every probe: Int {
    every since: Moment {
      has_risen(one, probe, since) == has_risen(other, probe, since)
    }
  }
}
