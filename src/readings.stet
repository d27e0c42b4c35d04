// The routes for uploading probe readings, and for looking at them.
import error
import json { Json }
import time
import server/http { Request, Response }
import server/saved_state
import server/verbs { Verbs }
import ./access { Planner, ThisContainer }
import ./batch
import ./logbook
import ./plan { ContainerNumber }
import ./receipt
import ./state { database, State }
import ./treatment { Reading }

pub fn add_routes(edit router: http.Router<Text>) {
  router.with(http.Options { max_body: 2_000_000, cpu: 2s }, group => {
    group.write("POST /containers/:number/readings", receive)
  })

  router.read("GET /containers/:number/readings/:date", show_day)
}

data DayView is Json { readings: List<Reading> }

// A bad entry doesn't get its batch refused. That could drop a warm reading with it, and leave a
// stretch that looks unbroken.
fn receive(container: ThisContainer, request: Request, body: http.TextBody) -> Response {
  claim if succeeds {
    any saved_state.Database<State>.write(_, _, _, _) returned reply { identical(result, reply) }
  }

  entries = batch.read_entries(body.text)
  database.write(request, container.caller, (state, tx) => {
    claim succeeds == access.is_container(tx.user_id, tx.role, container.number)
    claim if succeeds {
      receipt.has_taken(old state.logbook, state.logbook, container.number, entries, tx.now)
    }

    claim if succeeds {
      any http.json_of<receipt.Receipt>(status, sent) returned reply {
        identical(result, reply)
          and status == 200
          and receipt.names_the_rest(sent, old state.logbook, container.number, entries, tx.now)
      }
    }

    // `ThisContainer` has tested this, but the proof of `State.rules` doesn't know that.
    if not access.is_container(tx.user_id, tx.role, container.number) { fail error.forbidden() }

    http.json_of(200, receipt.take_entries(edit state.logbook, container.number, entries, tx.now))
  })
}

fn show_day(_: Planner, request: Request, number: ContainerNumber, date: time.Date) -> DayView {
  database.read(request, state => DayView {
    readings: logbook.on_date(state.logbook, number, date),
  })
}
