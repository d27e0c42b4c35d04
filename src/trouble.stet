// What an order's readings show about its cargo and its probes. No verdict depends on this.
import ./plan { Order }
import ./progress
import ./treatment { Probe, Reading }

// `latest` has each required probe's last reading, if it has one, by probe number.
pub data Findings { latest: List<Reading> }

// The readings may be in any order, and may repeat or contradict each other.
pub fn inspect(order: Order, readings: [Reading], now: Moment) -> Findings {
  cutoff = progress.counts_until(order, now)
  aboard = readings.filter(reading => order.loaded_at <= reading.at <= cutoff)
  probes = order.terms.probes.sorted()
  Findings { latest: probes.filter_map(probe => last_reading(aboard, probe)) }
}

// Of several readings at the probe's last time, this is the warmest.
fn last_reading(aboard: [Reading], probe: Probe) -> Reading? {
  var last: Reading? = none
  for reading in aboard {
    if reading.probe != probe { continue }
    if last is some(known) and (reading.at, reading.celsius) <= (known.at, known.celsius) {
      continue
    }

    last = reading
  }

  last
}
