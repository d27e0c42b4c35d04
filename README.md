# Refrigerated container voyage orders

An HTTP service that gives refrigerated containers their temperature programs, and tracks whether each cold treatment can finish before the ship arrives. Planners enter voyages and orders, and see alerts for containers that are in trouble. Containers upload probe readings, however late and in any order, and ask for their settings.

## Running it

    stet build
    export TOKEN=$(openssl rand -hex 16)
    PLANNER_TOKENS="pat:$TOKEN" tmp/main &

`PLANNER_TOKENS` lists the planners, as `name:token` pairs with commas between them. It listens on `HOST` and `PORT` (127.0.0.1:8080), and keeps its data in the folder `DATA` (data).

A planner enters a voyage and an order, and issues the container a key. This treatment is only two hours long, where a real one would be some 336.

    planner() { path=$1; shift; curl -s -H "Authorization: Bearer $TOKEN" "127.0.0.1:8080$path" "$@"; }
    planner /voyages/CF12 -X PUT --json '{"vessel": "Cape Flora", "port": "USPHL", "arrives_at": "2027-01-20T06:00:00Z"}'
    planner /orders --json '{
      "container": "ABCU1234560", "voyage": "CF12", "cargo": "oranges", "loaded_at": "2027-01-05T08:00:00Z",
      "terms": {"below_celsius": 1.11, "hours": 2, "max_gap_minutes": 60, "probes": [1]},
      "temperatures": {"damage_limit_celsius": -1, "treatment_celsius": 0.5, "holding_celsius": 4},
      "connection_leaves_at": "2027-01-19T18:00:00Z",
      "transfers": [{"from": "2027-01-12T04:00:00Z", "until": "2027-01-12T07:00:00Z"}]}'
    KEY=$(planner /containers/ABCU1234560/key -X POST | sed 's/.*"key":"\([^"]*\)".*/\1/')

The container uploads its readings, and is told to hold at 4 °C.

    curl -s -H "Authorization: Bearer $KEY" 127.0.0.1:8080/containers/ABCU1234560/readings --json '{"readings": [
      {"at": "2027-01-05T11:00:00Z", "probe": 1, "celsius": 0.6},
      {"at": "2027-01-05T09:00:00Z", "probe": 1, "celsius": 0.9},
      {"at": "2027-01-05T10:00:00Z", "probe": 1, "celsius": 0.7}]}'
    curl -s -H "Authorization: Bearer $KEY" 127.0.0.1:8080/containers/ABCU1234560/instruction

The planner sees that it's treated in time for its port, but that the ship is too late for its connection.

    planner '/orders?outlook=will_miss&outlook=unconfirmed'

## Routes

| Route | Who | What it does |
|-|-|-|
| `PUT`, `GET /voyages/:id` | planner | Enters, replaces or shows a voyage. A new arrival time applies to all of its orders |
| `POST /orders` | planner | Enters an order. `connection_leaves_at`, `transfers` and `unloaded_at` are optional |
| `PATCH /orders/:id` | planner | Changes the fields that are sent. Setting `unloaded_at` closes the order |
| `DELETE /orders/:id` | planner | Cancels an order. The container's readings stay |
| `GET /orders/:id` | planner | Shows the order's report |
| `GET /orders` | planner | Lists reports, by `voyage`, `container`, `outlook`, `alerts` (`new` or `any`) and `status` (`open`, the default, or `unloaded`), up to `limit` a page. Pass `next` as `after` until it's null, even if a page is empty |
| `POST /orders/:id/acknowledgements` | planner | Acknowledges one of the order's alerts, and shows its report |
| `POST`, `DELETE /containers/:number/key` | planner | Issues a key, which replaces the last one, or revokes it |
| `POST /containers/:number/readings` | that container | Saves a batch's good readings together, and names the entries that it rejects. It's safe to send again |
| `GET /containers/:number/readings/:date` | planner | Shows a day's readings, in UTC |
| `GET /containers/:number/instruction` | both | Gives the settings for the container's open order |
| `GET /healthz` | anyone | Says that the server is up |

A batch's **receipt** comes with 200, even if no entry was taken. `received` counts its entries, `added` counts the readings that were new, and `rejected` lists the entries that weren't taken, in order and counting from 0.

    {"received": 2, "added": 1, "rejected": [{"index": 1, "reason": "invalid"}]}

| The first reason that applies | What it means | What the container does |
|-|-|-|
| `invalid` | The entry lacks a readable time, a probe from 1 to 8, or a temperature from -100 to 100 as sent | Doesn't send it again as it is. It drops a probe's error code, and corrects and resends a real reading |
| `future` | It's more than 5 minutes ahead | Checks its clock, and sends it again once its time has come. If it uses an `idempotency-key`, that takes a new one |
| `day_full` | It's new, and its day had over 100,000 readings before this batch | Doesn't send it again, and logs less often. An order that spans that day has too many readings to judge |

A rejected entry isn't stored, and is neither warm nor cold, so the gap limit decides. A probe may be in quotes if it's exactly `"1"` to `"8"`. A temperature may be in quotes, and is rounded down, toward the colder, to hundredths. Fields of an entry other than `at`, `probe` and `celsius` are ignored.

A body that isn't JSON, has no list of `readings` or has over 10,000 entries gets 400. **A batch that gets 413 has to be split** and sent again. It's over 2,000,000 bytes, or it touches very many full days. Split one that gets 422 `over_cpu` too, as hundreds of overfull days can. Nothing of a refused batch is stored. A bare `NaN` or `Infinity` isn't JSON, so it gets 400 too, and the logger must resend that batch with null in its place.

"Below" is strict. For a protocol that says **"1.11 °C or below"**, planners enter 1.11 as `below_celsius`. That's safe, though it counts exactly 1.11 as warm.

A **report** has:
- `phase`: `waiting` for a stretch to start, `running`, `complete`, or `failed` if it was unloaded too soon.
- `stretch`, as far as readings confirm it, and `last_break`, which is the probe and the cause (`warm`, `gap` or `loading`) that kept it from starting sooner.
- `completed_at`, and `earliest_completion`, which supposes that all readings after each probe's last one are cold. If that one is warm, the soonest start is a microsecond after it. The earliest completion can be in the past if the container has been silent, and a late batch that fills a gap can bring it forward.
- `port` and `connection`: `will_miss` if even the earliest completion is too late, `unconfirmed` if it depends on readings that are overdue, and otherwise `on_track`.
- `latest`, which is each required probe's last reading, if any, by probe number, and `alerts`, which are described below.

**Wait for `complete` before unloading.** It isn't enough that `earliest_completion` has passed. Each required probe needs a cold reading at or after the stretch's end, and readings from after `unloaded_at` don't count. So if the stretch ends at 11:00, a probe logs at 10:59 and 11:29, and the fruit is unloaded at 11:20, the order stays `unconfirmed` for good, though every reading was cold.

An order with **too many readings** to judge, which NOTES.md puts a number on, has no report. `GET /orders/:id` and an acknowledgement get 409 `too_many_readings`, a list names it in `unjudged` whatever `outlook` or `alerts` was asked for, and its container is told to go on treating. Correcting `loaded_at` or `unloaded_at` to a shorter time brings the report back.

An **instruction** has a `mode` (`treatment`, `holding` or `transfer`), `setpoint_celsius`, `log_every_seconds`, `log_on_battery` and the `transfers` that haven't ended.

NOTES.md has the finer rules, the limits and the open questions.

## Pre-cooling

To run a container colder before it's unplugged, a planner gives the transfer a `precool_by_celsius`, from 0.01 to 5 with at most two decimals. Leaving it out or sending null means none. A `PATCH` replaces the whole list of transfers.

From exactly 6 hours before the transfer's `from`, and until `from`, `setpoint_celsius` is that much below the usual setpoint, which is `treatment_celsius`, or `holding_celsius` once the treatment is complete. Where pre-coolings overlap, only the largest applies, even during another transfer. **It stops at the damage limit,** so the order above gets -1 °C at the coldest.

The container may be out of reach when the time comes, so its instruction lists such a transfer with when its pre-cooling starts, and the usual setpoint as it is now, less that transfer's own amount. That stops at the damage limit too. Where several overlap, the container uses the coldest.

    {"from": "2027-01-12T04:00:00.000Z", "until": "2027-01-12T07:00:00.000Z",
     "precool_from": "2027-01-11T22:00:00.000Z", "precool_setpoint_celsius": -0.50}

## Alerts

An alert changes no verdict or instruction, so frozen fruit can be `on_track`. `GET /orders?alerts=new` lists the orders with an alert that isn't acknowledged, and `alerts=any` those with any alert. Other filters have to match too. Look at `unjudged` as well, since those orders' alerts aren't known.

An alert has `kind`, `probe`, `since`, `until`, `celsius` and `acknowledged`, with null for what doesn't apply. Alerts come in this order, and then by probe number. The first four kinds are for each required probe, and an unloaded order only has `too_cold` and `overheated`.

| `kind` | When | `since` and `until` | `celsius` |
|-|-|-|-|
| `too_cold` | The probe has ever read below the damage limit | The first and last such readings | The lowest |
| `too_warm` | Its last reading isn't below the agreed temperature. One that's dated after `completed_at` has to be more than 2 °C above `holding_celsius` instead | Its final run of such readings, across any gaps | Their highest |
| `overheated` | After its first reading below the agreed temperature, it had one that wasn't, and was more than 2 °C above `holding_celsius`. Readings in its `too_warm` alert don't count | The first and last such readings | Their highest |
| `probe_lost` | `until` is more than the gap limit after `since`, whether or not the treatment is complete | Its last reading, or loading if it has none, and the last reading from any probe | |
| `silent` | It's over 24 hours after `since` | The last reading from any probe, or loading if there's none. It has no `until` | |

Alerts and `latest` only use readings from loading up to now, or to unloading. For `latest`, `too_warm` and `overheated`, a probe's warmest reading at one time stands for that time.

To **acknowledge** an alert, a planner sends its first five fields as shown, with or without the nulls, and a `note` of 1 to 500 characters.

    planner /orders/$ID/acknowledgements --json '{"kind": "silent", "since": "2027-01-05T11:00:00Z", "note": "Told the ship"}'

The answer is the report, where `acknowledged` has `by`, `at` and `note`. It replaces any acknowledgement for that kind and probe. If no alert has exactly those values now, the answer is 409 `alert_changed`, so read the report again. If an order with nearly too many readings gets more at that same moment, the answer may be 422 `over_cpu`, so send it again. Neither saves anything.

An acknowledgement applies whenever the alert's `since` and `celsius` are as acknowledged, and its `until` has moved on by 24 hours at most. One for `too_warm` also stops applying if, among its probe's readings at or after the acknowledged `until`, one is more than 2 °C above an earlier one. Here too the warmest at one time stands for that time. One for `silent` applies for 24 hours at most from when it was made. Changing an order's container, terms or temperatures drops its acknowledgements.

## What's proved, and what isn't

### Proved
src/treatment_spec.stet, src/trouble_spec.stet, src/reports_spec.stet and src/state_spec.stet define the terms, apart from the code. Those for uploads are the `spec` functions in src/receipt.stet, src/logbook.stet and src/rounding.stet, those for acknowledgements are in src/alerts.stet, and those for pre-cooling in src/instruction.stet.

**Verdicts,** for any order and any readings:
- A report says `complete` exactly when there's an unbroken stretch of the agreed length, between loading and unloading, in which every required probe is cold with no excessive gap. No required probe has a warm reading in that stretch. Each one's first reading at or after its end has to be cold too, and taken by unloading.
- The earliest completion is the end of the first stretch that the readings so far don't rule out. A gap between two readings rules one out until it's filled.
- Neither the earliest completion nor `on_track` rests on a stretch that has a required probe's warm reading in it, even at its start.
- The treatment completes at exactly its earliest completion if every required probe reads cold from a microsecond after its last reading, or from loading if it has none, with no excessive gap. This supposes that each has a reading at or after that time and by unloading, and that no older reading arrives late.
- A report says `will_miss` exactly when the earliest completion is after the deadline, or the cargo was unloaded too soon to finish. A connection is also missed if it leaves before the ship arrives.
- Otherwise it says `on_track` exactly when a stretch that ends in time is complete or, if the order is still open, is under way or could yet start. Under way means that every required probe has reported since the stretch began, and no longer ago than the gap limit. The rest are `unconfirmed`.
- Neither the phase nor the earliest completion changes if readings are reordered or repeated, or if some are added from before loading or after unloading.

**Alerts,** for any order, readings and saved acknowledgements:
- A report has exactly the `latest` readings and the alerts that are described above, with those values and in that order. An order that's in one of those kinds of trouble always has an alert for it.
- Once a required probe has been cold, each later reading from it that's both warm and more than 2 °C above holding is inside one of that probe's alerts, whose `celsius` is at least as high. That holds after it has cooled again, and after unloading.
- An alert is shown as acknowledged exactly when one of its order's saved acknowledgements applies to it.
- No acknowledgement hides a `too_warm` whose probe has risen by more than 2 °C since the acknowledged `until`.
- `alerts=new` matches exactly the orders that have an alert to which none applies, and `alerts=any` those that have an alert. So an order in trouble that matches the other filters is on a page of `alerts=new`, or in `unjudged`, unless that very trouble was acknowledged, and has neither got worse nor run on for over 24 hours more.
- Neither `latest` nor the alerts change if the stored readings are reordered or repeated, or if some are added from before loading or after unloading.
- What's proved of verdicts and instructions holds whatever has been acknowledged.
- An acknowledgement is checked against a report, and saved exactly when that report has the alert. It replaces the one for that kind and probe, and changes no other stored data. It's only tested that the check uses the order's current report, and that the reply is right.

**Instructions:**
- No setpoint, including a transfer's `precool_setpoint_celsius`, is below the damage limit or above the usual setpoint. Until the treatment is complete, they're all below the agreed temperature and the mode is never `holding`.
- `setpoint_celsius` is the usual one when no pre-cooling is under way. Otherwise it's lower by the largest amount that is, as far as the damage limit allows.
- From the same readings, an order gets the same verdict, forecast and alerts whatever its transfers and their pre-cooling are. That changing them keeps its acknowledgements is only tested.
- A container completes its treatment if every required probe logs as often as it's told, and reads `treatment_celsius` or colder for the agreed time and one logging interval more. This supposes that those readings are uploaded, and that the order isn't changed or closed meanwhile.
- It's told to log at least twice in each allowed gap, but never so often that eight probes would overfill a day, or be too many to judge within 400 days.
- It's told of exactly the transfers that haven't ended, each with its own pre-cooling's start and setpoint if it has one, and to log on its battery exactly when it's in one.

**From an upload to a verdict:**
- A number is taken as a temperature exactly when it's from -100 to 100 as sent, however many digits it has. Rounding never moves it across the agreed temperature. The library's splitting of a number into its sign, digits and exponent is only tested.
- Once a container's own batch has been read, no bad entry gets it refused. The reply is a 200, and every entry is either filed or named in `rejected`. A batch that's too much work can still get 413 or 422, as described above.
- Every valid entry that's at most 5 minutes ahead is filed under that container, unless it's new for a day that was already overfull, meaning that it had over 100,000 readings. No other reading is added or removed. `rejected` has exactly the other entries, in order, each with the first reason that applies. Reading an entry's fields, which decides whether it's valid, is only tested.
- No report or instruction is made from an overfull day's readings.
- Every report and instruction is made from a stored order, and from exactly the readings that its container has stored for the time that the cargo has been aboard. The only exception is an order that really has too many readings.
- A container gets an instruction exactly when it has an open order, and it's for that order.
- A page of `GET /orders` has exactly the matching orders whose ids are after `after` and up to `next`, once each, apart from those that it names in `unjudged`, and `next` always moves on. So the pages together have each order once. Each page is judged when it's read, so an order that starts to match after its page was read is only in the next list.

**The stored data,** for every route, including any that's added later:
- No stored reading is lost or altered, and each is filed under its own date.
- A container never has two cargoes aboard at the same moment, and every order's voyage exists.
- Canceling an order, or changing its container, terms or temperatures, drops the acknowledgements that it has. It isn't proved that one sent at that same moment can't be saved afterward.
- Only a planner changes voyages, orders, keys and acknowledgements, and only a container adds to its own readings. These two hold because the caller is checked on every change. What's proved is that no route leaves that check out.

### Where the proofs stop
- A verdict only knows the entries that were taken. A warm reading that was rejected for its time or its probe, or was in a body that was refused whole, doesn't count until it's sent again and taken.
- An order with too many readings gets no verdict or alerts, even if its container did as it was told. Whole days are counted, so readings from before loading or after unloading can cause that if they're on the same day.
- The proofs start from a request that has been read and signed in, and end at the reply's value, before it's written as JSON. They take the clock and the caller's name and role as given, and don't show that a route other than the upload passes on the id, search, acknowledgement and time that it should, or that `GET /orders/:id` answers whenever it could.
- They take the store's word for what its tables and indexes do, and that a change is saved whole before its reply is sent.
- They suppose that the data was written by these routes. Nothing checks a data folder that was edited by other means.
- They say nothing of a request that panics, or runs out of time or memory.

### Checked at run time
An order's setpoints are checked against its damage limit as it's read, and a pre-cooling against its range. The proof about setpoints rests on that. The rules on the stored data are also checked on every change, except that a reading is filed under its own date.

### Only tested
- Reading requests and writing replies. src/main.tests compares the whole server's reports, lists and instructions with a plain model, and src/alerts.tests its alerts.
- Sign-in and who may read what, including that only planners see alerts, and that a key which is revoked or replaced in the middle of an upload adds nothing.
- That no reply or refusal tells a container about another's order or readings, and that a key is neither saved nor logged.
- Keeping acknowledged readings through crashes, power cuts and simultaneous uploads.
- That an acknowledgement has its planner's name, time and note, outlasts a restart and other changes to its order, and is safe beside an upload, a change of limits or another acknowledgement at the same moment.
- That the same entries, bad ones among them, give the same report however they're ordered, batched or repeated. The proof about order starts from the stored readings.
- Refusing a body that isn't a batch or is too large, or a pre-cooling that's out of range, and that a planner's valid change is accepted and saved as it was sent.
- That an overfull day stays so, and that whether an order has too many readings doesn't depend on the order of uploads.
- `last_break`, the `stretch` of an unfinished treatment, telling `waiting`, `running` and `failed` apart, a receipt's `added`, and showing a day's readings.
