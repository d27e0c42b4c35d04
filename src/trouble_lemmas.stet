// Consequences of the definitions in trouble_spec.stet, for the proofs in trouble.stet.
import ./plan { Order }
import ./treatment { Reading }
import ./trouble { Trouble }
import ./trouble_spec { is_damage, is_trouble }

pub proof fn only_cold_readings_damage(
  order: Order,
  aboard: [Reading],
  cold: [Reading],
  found: Trouble,
) {
  require every reading in cold {
    aboard.has(reading) and reading.celsius < order.temperatures.damage_limit_celsius
  }

  require every reading in aboard {
    cold.has(reading) or reading.celsius >= order.temperatures.damage_limit_celsius
  }

  claim is_damage(order, cold, found) == is_damage(order, aboard, found)
}

pub proof fn same_trouble(
  order: Order,
  one: [Reading],
  other: [Reading],
  now: Moment,
  completed_at: Moment?,
  found: Trouble,
) {
  require every reading in one { other.has(reading) }, every reading in other { one.has(reading) }
  claim if is_trouble(order, one, now, completed_at, found) {
    is_trouble(order, other, now, completed_at, found)
  }
}
