// The settings that a container is told to use.
import error
import json { Json }
import server/http { Request }
import server/verbs { Verbs }
import ./access { ThisContainerOrPlanner }
import ./plan { ContainerNumber, Order, Transfer }
import ./progress
import ./state { database }
import ./treatment { Celsius, Reading }
import ./treatment_spec

pub fn add_routes(edit router: http.Router<Text>) {
  router.with(
    http.Options { cpu: 5s },
    group => group.read("GET /containers/:number/instruction", show),
  )
}

type Mode = treatment | holding | transfer

data Instruction is Json {
  mode: Mode,
  // In a transfer, this is what to run at whenever there's power.
  setpoint_celsius: Celsius,
  log_every_seconds: Int,
  log_on_battery: Bool,
  // Those that haven't ended, since the container may be out of reach when the next one starts.
  transfers: List<Transfer>,
}

fn show(_: ThisContainerOrPlanner, request: Request, number: ContainerNumber) -> Instruction {
  now = Clock.now()
  database.read(request, state => {
    order = state.open_order(number) else fail error.new(404, code: "no_open_order")
    for_order(order, state.readings_for(order, now), now)
  })
}

fn for_order(order: Order, readings: [Reading], now: Moment) -> Instruction {
  claim result.setpoint_celsius >= order.temperatures.damage_limit_celsius
  claim if treatment_spec.is_treated(order, readings, now) {
    result.mode is not :treatment and result.setpoint_celsius == order.temperatures.holding_celsius
  } else {
    result.mode is not :holding and result.setpoint_celsius < order.terms.below_celsius
  }

  is_treated = progress.assess(order, readings, now).phase is :complete
  transfers = order.transfers.filter(transfer => now < transfer.until)
  is_unplugged = transfers.any(transfer => transfer.from <= now)
  temperatures = order.temperatures

  Instruction {
    mode: if is_unplugged { :transfer } else if is_treated { :holding } else { :treatment },
    setpoint_celsius: if is_treated {
      temperatures.holding_celsius
    } else {
      temperatures.treatment_celsius
    },
    // Twice in each allowed gap, so that a reading that's a little late doesn't break the stretch.
    log_every_seconds: order.terms.max_gap().seconds() / 2,
    log_on_battery: is_unplugged,
    transfers,
  }
}
