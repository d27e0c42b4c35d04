# Refrigerated container voyage orders

An HTTP service that gives refrigerated containers their temperature programs, and tracks whether each cold treatment can finish before the ship arrives. Planners enter voyages and orders. Containers upload probe readings, however late and in any order, and ask for their settings.

## Running it

    stet build
    export TOKEN=$(openssl rand -hex 16)
    PLANNER_TOKENS="pat:$TOKEN" tmp/main &

`PLANNER_TOKENS` lists the planners, as `name:token` pairs with commas between them. It listens on `HOST` and `PORT` (127.0.0.1:8080), and keeps its data in the folder `DATA` (data).

A planner enters a voyage and an order, and issues the container a key. This treatment is only two hours long, where a real one would be some 336.

    planner() { path=$1; shift; curl -s -H "Authorization: Bearer $TOKEN" "127.0.0.1:8080$path" "$@"; }
    planner /voyages/CF12 -X PUT --json '{"vessel": "Cape Flora", "port": "USPHL", "arrives_at": "2027-01-20T06:00:00Z"}'
    planner /orders --json '{
      "container": "ABCU1234560", "voyage": "CF12", "cargo": "oranges", "loaded_at": "2027-01-05T08:00:00Z",
      "terms": {"below_celsius": 1.11, "hours": 2, "max_gap_minutes": 60, "probes": [1]},
      "temperatures": {"damage_limit_celsius": -1, "treatment_celsius": 0.5, "holding_celsius": 4},
      "connection_leaves_at": "2027-01-19T18:00:00Z",
      "transfers": [{"from": "2027-01-12T04:00:00Z", "until": "2027-01-12T07:00:00Z"}]}'
    KEY=$(planner /containers/ABCU1234560/key -X POST | sed 's/.*"key":"\([^"]*\)".*/\1/')

The container uploads its readings, and is told to hold at 4 °C.

    curl -s -H "Authorization: Bearer $KEY" 127.0.0.1:8080/containers/ABCU1234560/readings --json '{"readings": [
      {"at": "2027-01-05T11:00:00Z", "probe": 1, "celsius": 0.6},
      {"at": "2027-01-05T09:00:00Z", "probe": 1, "celsius": 0.9},
      {"at": "2027-01-05T10:00:00Z", "probe": 1, "celsius": 0.7}]}'
    curl -s -H "Authorization: Bearer $KEY" 127.0.0.1:8080/containers/ABCU1234560/instruction

The planner sees that it's treated in time for its port, but that the ship is too late for its connection.

    planner '/orders?outlook=will_miss&outlook=unconfirmed'

## Routes

| Route | Who | What it does |
|-|-|-|
| `PUT`, `GET /voyages/:id` | planner | Enters, replaces or shows a voyage. A new arrival time applies to all of its orders |
| `POST /orders` | planner | Enters an order. `connection_leaves_at`, `transfers` and `unloaded_at` are optional |
| `PATCH /orders/:id` | planner | Changes the fields that are sent. Setting `unloaded_at` closes the order |
| `DELETE /orders/:id` | planner | Cancels an order. The container's readings stay |
| `GET /orders/:id` | planner | Shows the order's report |
| `GET /orders` | planner | Lists reports, by `voyage`, `container`, `outlook` and `status` (`open`, the default, or `unloaded`), up to `limit` a page. Pass `next` as `after` until it's null, even if a page is empty |
| `POST`, `DELETE /containers/:number/key` | planner | Issues a key, which replaces the last one, or revokes it |
| `POST /containers/:number/readings` | that container | Saves a batch, whole or not at all. It's safe to send again |
| `GET /containers/:number/readings/:date` | planner | Shows a day's readings, in UTC |
| `GET /containers/:number/instruction` | both | Gives the settings for the container's open order |
| `GET /healthz` | anyone | Says that the server is up |

A **report** has:
- `phase`: `waiting` for a stretch to start, `running`, `complete`, or `failed` if it was unloaded too soon.
- `stretch`, as far as readings confirm it, and `last_break`, which is the probe and the cause (`warm`, `gap` or `loading`) that kept it from starting sooner.
- `completed_at`, and `earliest_completion`, which supposes that all readings still to come are cold. That can be in the past if the container has been silent.
- `port` and `connection`: `will_miss` if even the earliest completion is too late, `unconfirmed` if it depends on readings that are overdue, and otherwise `on_track`.

An **instruction** has a `mode` (`treatment`, `holding` or `transfer`), `setpoint_celsius`, `log_every_seconds`, `log_on_battery` and the `transfers` that haven't ended.

NOTES.md has the finer rules, the limits and the open questions.

## What's proved, and what isn't

These are proved, for any order and any list of readings. src/treatment_spec.stet defines an unbroken stretch.
- A report says `complete` exactly when there's an unbroken stretch of the agreed length, between loading and unloading, in which every required probe is cold with no excessive gap. That stretch has no warm reading from a required probe in it.
- The earliest completion is the end of the first stretch that the readings so far don't rule out.
- Reordering or repeating the readings changes neither the phase nor the earliest completion.
- A report says `will_miss` exactly when the earliest completion is too late or there is none, or, for a connection, when the ship arrives too late.
- No instruction's setpoint is below the damage limit. Until the treatment is complete, the setpoint is below the agreed temperature and the mode is never `holding`.

These are checked on every change to the data: an order's setpoints respect its damage limit, a container has one order at a time, no stored reading is lost or altered, only planners change plans, and only a container adds to its readings.

These are only tested: filing a batch and fetching an order's readings again, finding a container's open order, telling `on_track` from `unconfirmed`, `last_break`, the timing of transfers, lists and their pages, sign-in and who may read what, and keeping acknowledged readings through crashes, power cuts and simultaneous uploads.
