// The planners' route for acknowledging an alert.
import error
import format { Flat }
import json { Json }
import server/http { Request, Response }
import server/verbs { Verbs }
import ./access { Planner }
import ./alerts { Acknowledgement, Note, Signoff }
import ./reports { Report }
import ./state { change_plans, database, State }
import ./trouble { Finding, Trouble }

pub fn add_routes(edit router: http.Router<Text>) {
  router.with(
    reports.judging,
    group => group.write("POST /orders/:id/acknowledgements", acknowledge),
  )
}

data NewAcknowledgement is Json { seen: Flat<Trouble>, note: Note }

fn acknowledge(planner: Planner, request: Request, id: Str, sent: NewAcknowledgement) -> Response {
  // Judging the largest order takes about as long as a change may, and would hold up every upload,
  // so it's done first. Refusing is left to the change, so that a repeat gets its first reply.
  now = Clock.now()
  earlier = database.read(request, state => some(judge(state, id, now)) catch _ { none })

  change_plans(request, planner, (state, tx) => {
    judgment = if earlier is some(kept) and kept.still_holds(state) {
      kept
    } else {
      judge(state, id, now)
    }

    signoff = Signoff { by: tx.user_id, at: tx.now, note: sent.note }
    made = Acknowledgement { seen: sent.seen.value, signoff }
    http.json_of(200, save(edit state, judgment, made, now))
  })
}

// A report that was made ahead of a change, with what it takes to make its alerts again, and to
// tell whether it's out of date.
data Judgment { report: Report, findings: List<Finding>, at: Moment, reading_count: Int }

fn judge(state: State, id: Str, now: Moment) -> Judgment {
  (order, readings) = reports.look_up(state, id, now)
  (report, findings) = reports.report(state, id, order, readings, now)
  Judgment { report, findings, at: now, reading_count: readings.size }
}

// Whether a later state would give the same report for that time, apart from its acknowledgements.
// Readings are never lost or changed, so the same number of them means the same ones.
fn Judgment.still_holds(self, later: State) -> Bool {
  later.orders.get(@report.id) == @report.order
    and later.voyages.get(@report.order.voyage)?.arrives_at == @report.arrives_at
    and later.readings_for(@report.order, @at)?.size == @reading_count
}

// Returns the report with the acknowledgement in it.
fn save(edit state: State, judgment: Judgment, made: Acknowledgement, now: Moment) -> Report {
  spec id = judgment.report.id
  claim succeeds == any alert in judgment.report.alerts { alert.trouble.value == made.seen }
  claim if fails { identical(state, old state) }
  claim if succeeds {
    state.acknowledgements.row(id) is some(kept) and every each: Acknowledgement {
      kept.has(each)
        == if (each.seen.kind, each.seen.probe) == (made.seen.kind, made.seen.probe) {
          each == made
        } else {
          (old state).acknowledgements.row(id) is some(before) and before.has(each)
        }
    }
  }

  // Nothing changes that a verdict or an instruction is made from.
  claim identical(state, State { ..old state, acknowledgements: state.acknowledgements })
  claim state.acknowledgements.differs_only_at(old state.acknowledgements, id)

  report = judgment.report
  if not report.alerts.any(alert => alert.trouble.value == made.seen) {
    fail error.conflict("The order has no alert with those values now.", code: "alert_changed")
  }

  earlier = state.acknowledgements.get(report.id) else []
  saved = earlier.filter(each => not each.is_about(made.seen)) + [made]
  state.acknowledgements.put(report.id, saved)
  Report { ..report, alerts: alerts.for_findings(judgment.findings, saved, now) }
}
