# Refrigerated container voyage orders

Some fruit has to stay below an agreed temperature for many days on end before it can be landed. This HTTP service tracks that cold treatment for a container line. Planners enter voyages and orders, and see which containers will miss their port or connection, and which are in trouble. Containers upload probe readings, however late and in any order, and are told what temperature to run at.

## Running it

Build the server, start it with an empty data folder, and wait until it answers. The build takes a few minutes.

```sh
stet build
TOKEN=$(openssl rand -hex 16)
PLANNER_TOKENS="pat:$TOKEN" DATA=$(mktemp -d) tmp/main &
curl -s -o /dev/null --retry 30 --retry-delay 1 --retry-connrefused 127.0.0.1:8080/healthz
```

`PLANNER_TOKENS` lists the planners, as `name:token` pairs with commas between them. The server listens on `HOST` and `PORT`, which default to 127.0.0.1 and 8080. It keeps its data in the folder `DATA`, which defaults to `data`.

These helpers call the server as a planner or as the container, and pick a field out of an answer.

```sh
call() { key=$1 route=$2; shift 2; curl -s -w '\n' -H "Authorization: Bearer $key" "127.0.0.1:8080$route" "$@"; }
planner() { call "$TOKEN" "$@"; }
container() { call "$KEY" "$@"; }
field() { sed "s/.*\"$1\":\"\([^\"]*\)\".*/\1/"; }
```

A planner enters a voyage and an order, and issues the container a key. This treatment lasts only two hours, where a real one would last some 336. In the answers below, `…` stands for what's left out.

```sh
planner /voyages/CF12 -X PUT --json '{"vessel": "Cape Flora", "port": "USPHL", "arrives_at": "2027-01-20T06:00:00Z"}'
ID=$(planner /orders --json '{
  "container": "ABCU1234560", "voyage": "CF12", "cargo": "oranges", "loaded_at": "2027-01-05T08:00:00Z",
  "terms": {"below_celsius": 1.11, "hours": 2, "max_gap_minutes": 60, "probes": [1]},
  "temperatures": {"damage_limit_celsius": -1, "treatment_celsius": 0.5, "holding_celsius": 4},
  "connection_leaves_at": "2027-01-19T18:00:00Z",
  "transfers": [{"from": "2027-01-12T04:00:00Z", "until": "2027-01-12T07:00:00Z"}]}' | field id)
KEY=$(planner /containers/ABCU1234560/key -X POST | field key)
```
```text
{"vessel":"Cape Flora","port":"USPHL","arrives_at":"2027-01-20T06:00:00.000Z"}
```

The container uploads two hours of cold readings. That completes the treatment, so it's told to hold at 4 °C.

```sh
container /containers/ABCU1234560/readings --json '{"readings": [
  {"at": "2027-01-05T11:00:00Z", "probe": 1, "celsius": 0.6},
  {"at": "2027-01-05T09:00:00Z", "probe": 1, "celsius": 0.9},
  {"at": "2027-01-05T10:00:00Z", "probe": 1, "celsius": 0.7}]}'
container /containers/ABCU1234560/instruction
```
```text
{"received":3,"added":3,"rejected":[]}
{"mode":"holding","setpoint_celsius":4.00,"log_every_seconds":1800,…}
```

The planner asks which containers may be late. This one is treated in time for its port, but the ship arrives after its connection leaves.

```sh
planner '/orders?outlook=will_miss&outlook=unconfirmed'
```
```text
{"orders":[{…"phase":"complete",…"completed_at":"2027-01-05T11:00:00.000Z",…"port":"on_track","connection":"will_miss",…"alerts":[{"kind":"silent",…}]}],"unjudged":[],"next":null}
```

It also has an alert, since it has sent nothing for over a day. The planner acknowledges that.

```sh
planner /orders/$ID/acknowledgements --json '{"kind": "silent", "since": "2027-01-05T11:00:00Z", "note": "Told the ship"}'
```
```text
{…"alerts":[{"kind":"silent",…"acknowledged":{"by":"pat",…"note":"Told the ship"}}]}
```

Stop the server with `kill $!`.

## Routes

| Route | Who | What it does |
|-|-|-|
| `PUT`, `GET /voyages/:id` | planner | Enters, replaces or shows a voyage. A new arrival time applies to all of its orders |
| `POST /orders` | planner | Enters an order. `connection_leaves_at`, `transfers` and `unloaded_at` are optional |
| `PATCH /orders/:id` | planner | Changes the fields that are sent. Setting `unloaded_at` closes the order |
| `DELETE /orders/:id` | planner | Cancels an order. The container's readings stay |
| `GET /orders/:id` | planner | Shows the order's report |
| `GET /orders` | planner | Lists reports, by `voyage`, `container`, `outlook`, `alerts` (`new` or `any`) and `status` (`open`, the default, or `unloaded`), up to `limit` a page. Pass `next` as `after` until it's null, even if a page is empty |
| `POST /orders/:id/acknowledgements` | planner | Acknowledges one of the order's alerts, and shows its report |
| `POST`, `DELETE /containers/:number/key` | planner | Issues a key, which replaces the last one, or revokes it |
| `POST /containers/:number/readings` | that container | Saves a batch's good readings together, and names the entries that it rejects. It's safe to send again |
| `GET /containers/:number/readings/:date` | planner | Shows a day's readings, in UTC |
| `GET /containers/:number/instruction` | both | Gives the settings for the container's open order |
| `GET /healthz` | anyone | Says that the server is up |

NOTES.md has the finer rules and the limits.

## Uploading readings

A batch's **receipt** comes with 200, even if no entry was taken. `received` counts its entries, `added` counts the readings that were new, and `rejected` lists the entries that weren't taken, in order and counting from 0.

    {"received": 2, "added": 1, "rejected": [{"index": 1, "reason": "invalid"}]}

| The first reason that applies | What it means | What the container does |
|-|-|-|
| `invalid` | The entry lacks a readable time, a probe from 1 to 8, or a temperature from -100 to 100 as sent | Doesn't send it again as it is. It drops a probe's error code, and corrects and resends a real reading |
| `future` | It's more than 5 minutes ahead | Checks its clock, and sends it again once its time has come. If it uses an `idempotency-key`, that takes a new one |
| `day_full` | It's new, and its day had over 100,000 readings before this batch | Doesn't send it again, and logs less often. An order that spans that day has too many readings to judge |

A rejected entry isn't stored, and is neither warm nor cold, so the gap limit decides. A probe may be in quotes if it's exactly `"1"` to `"8"`. A temperature may be in quotes, and is rounded down, toward the colder, to hundredths. Fields of an entry other than `at`, `probe` and `celsius` are ignored.

Nothing is stored of a batch that's refused as a whole.
- **The body has to be UTF-8.** One stray byte, such as a Latin-1 degree sign in an ignored field, gets the whole batch a 400. It has to be sent again in UTF-8, and none of its readings count until then.
- A body also gets 400 if it isn't JSON, has no list of `readings` or has over 10,000 entries. A bare `NaN` or `Infinity` isn't JSON, so the logger must resend that batch with null in its place.
- **A batch that gets 413 has to be split** and sent again. It's over 2,000,000 bytes, or it touches very many full days. Split one that gets 422 `over_cpu` too, which hundreds of overfull days can cause.

## Reports

"Below" is strict. For a protocol that says **"1.11 °C or below"**, planners enter 1.11 as `below_celsius`. That's safe, though it counts exactly 1.11 as warm.

A **report** says how far an order's treatment has got.
- `phase` is `waiting` for a stretch to start, `running`, `complete`, or `failed` if the order was unloaded too soon.
- `stretch` is the cold stretch, as far as readings confirm it. `last_break` gives the probe and the cause (`warm`, `gap` or `loading`) that kept it from starting sooner.
- `completed_at` is when the treatment was completed. `earliest_completion` supposes that all readings after each probe's last one are cold. If that one is warm, the soonest start is a microsecond after it. The earliest completion can be in the past if the container has been silent, and a late batch that fills a gap can bring it forward.
- `port` and `connection` are `will_miss` if even the earliest completion is too late, `unconfirmed` if it depends on readings that are overdue, and otherwise `on_track`.
- `latest` has each required probe's last reading, by probe number, and `alerts` is described below.

**Wait for `complete` before unloading.** It isn't enough that `earliest_completion` has passed. Each required probe needs a cold reading at or after the stretch's end, and readings from after `unloaded_at` don't count. So if the stretch ends at 11:00, a probe logs at 10:59 and 11:29, and the fruit is unloaded at 11:20, the order stays `unconfirmed` for good, though every reading was cold.

An order with **too many readings** to judge, which NOTES.md puts a number on, has no report. `GET /orders/:id` and an acknowledgement get 409 `too_many_readings`, a list names it in `unjudged` whatever `outlook` or `alerts` was asked for, and its container is told to go on treating. Correcting `loaded_at` or `unloaded_at` to a shorter time brings the report back.

## Instructions and pre-cooling

An **instruction** has a `mode` (`treatment`, `holding` or `transfer`), `setpoint_celsius`, `log_every_seconds`, `log_on_battery` and the `transfers` that haven't ended.

To run a container colder before it's unplugged, a planner gives the transfer a `precool_by_celsius`, from 0.01 to 5 with at most two decimals. Leaving it out or sending null means none. A `PATCH` replaces the whole list of transfers. Transfers and their pre-cooling change no verdict, forecast, alert or acknowledgement.

From exactly 6 hours before the transfer's `from`, and until `from`, `setpoint_celsius` is that much below the usual setpoint, which is `treatment_celsius`, or `holding_celsius` once the treatment is complete. Where pre-coolings overlap, only the largest applies, even during another transfer. **It stops at the damage limit,** so the order above gets -1 °C at the coldest.

The container may be out of reach when the time comes, so its instruction lists such a transfer with when its pre-cooling starts, and the usual setpoint as it is now, less that transfer's own amount. That stops at the damage limit too. Where several overlap, the container uses the coldest.

    {"from": "2027-01-12T04:00:00.000Z", "until": "2027-01-12T07:00:00.000Z",
     "precool_from": "2027-01-11T22:00:00.000Z", "precool_setpoint_celsius": -0.50}

## Alerts

Alerts and acknowledgements change no verdict or instruction, so frozen fruit can be `on_track`. `GET /orders?alerts=new` lists the orders with an alert that isn't acknowledged, and `alerts=any` those with any alert. Other filters have to match too. Look at `unjudged` as well, since those orders' alerts aren't known.

An alert has `kind`, `probe`, `since`, `until`, `celsius` and `acknowledged`, with null for what doesn't apply. Alerts come in this order, and then by probe number. The first four kinds are for each required probe, and an unloaded order only has `too_cold` and `overheated`.

| `kind` | When | `since` and `until` | `celsius` |
|-|-|-|-|
| `too_cold` | The probe has ever read below the damage limit | The first and last such readings | The lowest |
| `too_warm` | Its last reading isn't below the agreed temperature. One that's dated after `completed_at` has to be more than 2 °C above `holding_celsius` instead | Its final run of such readings, across any gaps | Their highest |
| `overheated` | After its first reading below the agreed temperature, it had one that wasn't, and was more than 2 °C above `holding_celsius`. Readings in its `too_warm` alert don't count | The first and last such readings | Their highest |
| `probe_lost` | `until` is more than the gap limit after `since`, whether or not the treatment is complete | Its last reading, or loading if it has none, and the last reading from any probe | |
| `silent` | It's over 24 hours after `since` | The last reading from any probe, or loading if there's none. It has no `until` | |

Alerts and `latest` only use readings from loading up to now, or to unloading. For `latest`, `too_warm` and `overheated`, a probe's warmest reading at one time stands for that time.

To **acknowledge** an alert, a planner sends its first five fields as shown, with or without the nulls, and a `note` of 1 to 500 characters. The answer is the report, where `acknowledged` has `by`, `at` and `note`. It replaces any acknowledgement for that kind and probe. If no alert has exactly those values now, the answer is 409 `alert_changed`, so read the report again. If an order with nearly too many readings gets more at that same moment, the answer may be 422 `over_cpu`, so send it again. Neither saves anything.

An acknowledgement applies whenever the alert's `since` and `celsius` are as acknowledged, and its `until` has moved on by 24 hours at most. One for `too_warm` also stops applying if, among its probe's readings at or after the acknowledged `until`, one is more than 2 °C above an earlier one. Here too the warmest at one time stands for that time. One for `silent` applies for 24 hours at most from when it was made. Changing an order's container, terms or temperatures drops its acknowledgements.

## What's proved, and what's only tested

`stet prove` proves the claims in the code for every input, and `stet test --scripts` runs the tests. `stet prove --list-claims` lists the claims, whose terms are mostly defined in the `_spec.stet` files in src.

### The three promises
1. **A treatment is complete only after one unbroken cold stretch.** It's proved that a report says `complete` exactly when every required probe was cold for the agreed time, with the cargo aboard and no excessive gap.
2. **The same readings give the same verdict in any upload order.** It's proved that reordering or repeating the stored readings changes neither the phase, the earliest completion nor the alerts. It's only tested that the same holds all the way from the uploads, bad entries and all.
3. **No instruction sets a temperature below the damage limit.** That's proved of every setpoint, including those for pre-cooling. The proof rests on a check of each order's temperatures, which runs as the order is read.

### Also proved
- **Forecasts.** The earliest completion is the end of the first stretch that the readings don't rule out, and cold readings after each probe's last one would meet it. An order is `will_miss` exactly when it can't be in time, and is never `on_track` on the strength of overdue readings.
- **Instructions.** A container isn't told to hold until its treatment is complete. It completes it if it logs as often as it's told, reads `treatment_celsius` or colder throughout and uploads those readings, so long as the order isn't changed. Pre-cooling follows the rules above.
- **Alerts.** A report has exactly the alerts that are described above, and shows one as acknowledged exactly when a saved acknowledgement applies. Acknowledging changes no other stored data.
- **Uploads.** In a batch that gets 200, each entry is either stored or named in `rejected`, and a bad one never keeps a good one out. Rounding never moves a temperature across the agreed one.
- **Lists.** A page has exactly the matching orders in its range, apart from those that it names in `unjudged`.
- **Stored data.** No route loses or alters a reading, or puts two cargoes in one container at once. Reports and instructions are made from all of the order's stored readings, unless it has too many to judge.

It's checked on every change that only a planner changes plans, and that only a container adds to its readings. What's proved is that no route leaves that check out.

### Only tested
- Reading requests and writing replies are only tested. That includes deciding whether an entry is valid, splitting a number into its digits, and passing a request's id, search and time on to the proved code. The tests compare the whole server's reports, lists, instructions and alerts with plain models.
- Sign-in is only tested, as is who may read what, and that a key is neither saved nor logged.
- It's only tested that readings and acknowledgements outlast crashes, power cuts and simultaneous requests, that an acknowledgement is checked against the current report, and that an overfull day stays so.
- A few fields are only tested: `last_break`, the `stretch` of an unfinished treatment, a receipt's `added`, and whether an unfinished `phase` is `waiting`, `running` or `failed`.

### Where the proofs stop
A verdict only knows the entries that were taken, so a warm reading that was rejected or refused doesn't count until it's sent again. The proofs trust the clock and the store, and suppose that only this server has written to its data folder. They say nothing of a request that panics, or runs out of time or memory.
