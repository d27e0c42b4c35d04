// The routes for uploading probe readings, and for looking at them.
import error
import json { Json }
import time
import server/http { Request, Response }
import server/saved_state
import server/verbs { Verbs }
import ./access { Planner, ThisContainer }
import ./logbook
import ./plan { ContainerNumber }
import ./state { database, State }
import ./treatment { Reading }

const max_clock_error = 5m

pub fn add_routes(edit router: http.Router<Text>) {
  router.with(http.Options { max_body: 2_000_000, cpu: 2s }, group => {
    group.write("POST /containers/:number/readings", receive)
  })

  router.read("GET /containers/:number/readings/:date", show_day)
}

type Readings = List<Reading> where it.size <= 10_000, "can't be more than 10,000"
data Batch is Json { readings: Readings }
data DayView is Json { readings: List<Reading> }
data Receipt is Json { received: Int, added: Int }

// A batch is saved whole or not at all. Keeping the rest of a bad one could drop just the warm
// reading, and leave a stretch that looks unbroken.
fn receive(container: ThisContainer, request: Request, batch: Batch) -> Response {
  claim if succeeds {
    any saved_state.Database<State>.write(_, _, _, _) returned reply { identical(result, reply) }
  }

  database.write(request, container.caller, (state, tx) => {
    claim if succeeds {
      logbook.has_gained(old state.logbook, state.logbook, container.number, batch.readings)
    }

    claim if access.is_container(tx.user_id, tx.role, container.number)
        and logbook.has_room(old state.logbook, container.number, batch.readings)
        and every reading in batch.readings { reading.at - tx.now <= 5m } {
      succeeds
    }

    // Whatever else is in its batch, a good reading is kept.
    claim if access.is_container(tx.user_id, tx.role, container.number) {
      succeeds and every reading in batch.readings {
        key = (container.number, time.date(reading.at))
        if reading.at - tx.now <= 5m and not logbook.is_overfull(old state.logbook, key) {
          logbook.is_filed(state.logbook, key, reading)
        }
      }
    }

    // `ThisContainer` has tested this, but the proof of `State.rules` doesn't know that.
    if not access.is_container(tx.user_id, tx.role, container.number) { fail error.forbidden() }

    latest = tx.now + max_clock_error
    if batch.readings.find_where(reading => reading.at > latest) is some(index) {
      fail error.new(422, "readings[{index}] is dated in the future.", code: "future_reading")
    }

    added = logbook.record(edit state.logbook, container.number, batch.readings)
    http.json_of(200, Receipt { received: batch.readings.size, added })
  })
}

fn show_day(_: Planner, request: Request, number: ContainerNumber, date: time.Date) -> DayView {
  database.read(request, state => DayView {
    readings: logbook.on_date(state.logbook, number, date),
  })
}
