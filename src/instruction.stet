// The settings that a container is told to use.
import error
import json { Json }
import server/http { Request }
import server/verbs { Verbs }
import ./access { ThisContainerOrPlanner }
import ./logbook
import ./plan { ContainerNumber, Order, PrecoolAmount, Transfer }
import ./progress
import ./reports
import ./state { database, State }
import ./state_spec { has_too_many_readings, is_history, is_open_order, is_valid }
import ./treatment { Celsius, Reading }
import ./treatment_spec { counted, is_cold, is_during, is_treated, qualifies }

pub fn add_routes(edit router: http.Router<Text>) {
  router.with(reports.judging, group => group.read("GET /containers/:number/instruction", show))
}

type Mode = treatment | holding | transfer

data Instruction is Json {
  mode: Mode,
  // In a transfer, this is what to run at whenever there's power.
  setpoint_celsius: Celsius,
  log_every_seconds: Int,
  log_on_battery: Bool,
  // Those that haven't ended, since the container may be out of reach when the next one starts.
  transfers: List<ListedTransfer>,
}

// Only a transfer that's pre-cooled has the last two.
data ListedTransfer is Json {
  from: Moment,
  until: Moment,
  precool_from: Moment? = none,
  precool_setpoint_celsius: Celsius? = none,
}

fn show(_: ThisContainerOrPlanner, request: Request, number: ContainerNumber) -> Instruction {
  now = Clock.now()
  database.read(request, state => for_container(state, number, now))
}

fn for_container(state: State, number: Str, now: Moment) -> Instruction {
  claim succeeds == any order: Order { is_open_order(state, number, order) }

  // It follows from the cargo that's aboard and this container's readings, and from nothing else.
  claim every order: Order {
    if is_valid(state) and is_open_order(state, number, order) {
      succeeds and any readings: List<Reading> {
        result == for_order(order, readings, now)
          and (is_history(state, order, readings, now)
            or (readings.is_empty() and has_too_many_readings(state, order, now)))
      }
    }
  }

  order = state.open_order(number) else fail error.new(404, code: "no_open_order")

  // Readings that can't be judged don't show that the treatment is complete, so it goes on.
  for_order(order, state.readings_for(order, now) else [], now)
}

fn for_order(order: Order, readings: [Reading], now: Moment) -> Instruction {
  spec limit = order.temperatures.damage_limit_celsius
  spec warmest = usual_setpoint(order, readings, now)

  // No setpoint, for now or for later, damages the cargo or is warmer than the usual one.
  claim limit <= result.setpoint_celsius <= warmest
  claim every shown in result.transfers {
    if shown.precool_setpoint_celsius is some(setpoint) { limit <= setpoint <= warmest }
  }

  claim if is_treated(order, readings, now) {
    result.mode is not :treatment
  } else {
    result.mode is not :holding and result.setpoint_celsius < order.terms.below_celsius
  }

  // It's the coldest that a pre-cooling under way asks for, or the usual one if there's none.
  claim every transfer in order.transfers {
    if is_precooling(transfer, now) {
      result.setpoint_celsius <= setpoint_before(transfer, warmest, limit)
    }
  }

  claim result.setpoint_celsius == warmest or any transfer in order.transfers {
    is_precooling(transfer, now)
      and result.setpoint_celsius == setpoint_before(transfer, warmest, limit)
  }

  // The stretch survives a reading that's lost, and a year of all eight probes can be judged.
  claim 0 < 2 * result.log_every_seconds <= 60 * order.terms.max_gap_minutes
  claim 8 * (86_400 / result.log_every_seconds + 1) <= logbook.max_per_day
  claim 400 * 8 * (86_400 / result.log_every_seconds + 1) <= logbook.max_per_order

  // It knows of each transfer that hasn't ended, and goes on logging during one.
  spec ahead = order.transfers.filter(transfer => now < transfer.until)
  claim result.transfers.size == ahead.size
  claim every i in 0..ahead.size { describes(result.transfers[i], ahead[i], warmest, limit) }

  claim result.log_on_battery
    == any transfer in order.transfers { transfer.from <= now < transfer.until }
  claim (result.mode is :transfer) == result.log_on_battery

  is_complete = progress.assess(order, readings, now).phase is :complete
  transfers = order.transfers.filter(transfer => now < transfer.until)
  is_unplugged = transfers.any(transfer => transfer.from <= now)
  temperatures = order.temperatures
  usual = if is_complete { temperatures.holding_celsius } else { temperatures.treatment_celsius }
  precooling = transfers
    .filter(transfer => transfer.precool_from() <= now < transfer.from)
    .filter_map(transfer => transfer.precool_by_celsius)
    .max()

  Instruction {
    mode: if is_unplugged { :transfer } else if is_complete { :holding } else { :treatment },
    setpoint_celsius: if precooling is some(amount) {
      precooled(order, usual, amount)
    } else {
      usual
    },
    // Twice in each allowed gap, so that a reading that's a little late doesn't break the stretch.
    log_every_seconds: order.terms.max_gap().seconds() / 2,
    log_on_battery: is_unplugged,
    transfers: transfers.map(transfer => listed(order, usual, transfer)),
  }
}

fn listed(order: Order, usual: Celsius, transfer: Transfer) -> ListedTransfer {
  amount = transfer.precool_by_celsius
  ListedTransfer {
    from: transfer.from,
    until: transfer.until,
    precool_from: amount.map(_ => transfer.precool_from()),
    precool_setpoint_celsius: amount.map(own => precooled(order, usual, own)),
  }
}

// The damage limit outranks the amount that a planner asked for.
fn precooled(order: Order, usual: Celsius, amount: PrecoolAmount) -> Celsius {
  max(usual - amount, order.temperatures.damage_limit_celsius)
}

spec fn usual_setpoint(order: Order, readings: [Reading], now: Moment) -> Celsius {
  if is_treated(order, readings, now) {
    order.temperatures.holding_celsius
  } else {
    order.temperatures.treatment_celsius
  }
}

spec fn is_precooling(transfer: Transfer, now: Moment) -> Bool {
  transfer.precool_by_celsius is not none and 0s < transfer.from - now <= 6h
}

spec fn setpoint_before(transfer: Transfer, usual: Celsius, limit: Celsius) -> Celsius {
  amount = transfer.precool_by_celsius else return usual
  if usual - limit <= amount { limit } else { usual - amount }
}

spec fn describes(
  shown: ListedTransfer,
  transfer: Transfer,
  usual: Celsius,
  limit: Celsius,
) -> Bool {
  shown.from == transfer.from
    and shown.until == transfer.until
    and if transfer.precool_by_celsius is none {
      shown.precool_from is none and shown.precool_setpoint_celsius is none
    } else {
      shown.precool_from is some(start)
        and transfer.from - start == 6h
        and shown.precool_setpoint_celsius == setpoint_before(transfer, usual, limit)
    }
}

// A container that does as it's told for the agreed time has treated its cargo.
pub proof fn obeying_completes_the_treatment(
  order: Order,
  known: [Reading],
  asked_at: Moment,
  start: Moment,
  readings: [Reading],
  now: Moment,
) {
  require not is_treated(order, known, asked_at), start >= order.loaded_at
  require obeys(for_order(order, known, asked_at), order, counted(order, readings, now), start)

  claim is_treated(order, readings, now)

  aboard = counted(order, readings, now)
  prove every time: Moment {
    if is_during(order.terms, start, time) {
      every probe in order.terms.probes {
        is_cold(order.terms, order.loaded_at, aboard, probe, time)
      }
    }
  }
}

// From `start` until a reading at or after the end of the agreed time, the required probes are no
// warmer than the treatment setpoint, and report at least as often as they're asked to. Pre-cooling
// only lowers that setpoint, so this covers a container that starts and stops it on the way.
spec fn obeys(told: Instruction, order: Order, readings: [Reading], start: Moment) -> Bool {
  interval = 1s * told.log_every_seconds
  every probe in order.terms.probes {
    (every reading in readings {
      if reading.probe == probe and 0s <= reading.at - start < 1h * order.terms.hours + interval {
        reading.celsius <= order.temperatures.treatment_celsius
      }
    })
      and every time: Moment {
        if is_during(order.terms, start, time) {
          any earlier in readings {
            any later in readings {
              earlier.probe == probe
                and later.probe == probe
                and start <= earlier.at <= time < later.at
                and later.at - earlier.at <= interval
            }
          }
        }
      }
  }
}
