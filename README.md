# Curtailment Claim Uploads

An HTTP service that settles claims for the energy that a facility didn't use during a
demand-response event. A manager uploads the meter's interval files and a curtailment log. The
service lines the readings up with the event's quarter-hours, and either lists what's missing or
doubled, or accepts the claim and keeps its files and settlement sheet for the auditors.

## Running it

    stet build
    OPERATOR_NAME=grid OPERATOR_PASSWORD='a long password' tmp/main

Those settings create the grid operator's account. It listens on `HOST` (127.0.0.1) and `PORT`
(8080), and saves everything in the folder `DATA` (data/). In another terminal:

```sh
api=http://127.0.0.1:8080
field() { python3 -c "import json, sys; print(json.load(sys.stdin)['$1'])"; }
grid=$(curl -s $api/login --json '{"name": "grid", "password": "a long password"}' | field token)
ann=$(curl -s $api/join --json '{"name": "ann", "password": "another long one"}' | field token)

# The operator registers a facility that normally uses 5 kWh a quarter-hour, and calls an event.
mill=$(curl -s $api/facilities --oauth2-bearer $grid --json '{"name": "Mill", "manager": "ann",
  "time_zone": "America/New_York", "baseline_wh": ['"$(yes 5000 | head -96 | paste -sd,)"']}' | field id)
event=$(curl -s $api/events --oauth2-bearer $grid --json '{"name": "Heat wave",
  "time_zone": "America/New_York", "start": "2026-07-14T15:00", "end": "2026-07-14T15:45"}' | field id)

printf 'start,wh\n2026-07-14 15:00,1200\n2026-07-14 15:15,5300\n' > a.csv
printf 'start,kwh\n2026-07-14 15:30,0.8\n' > b.csv
printf 'equipment,shed,restored\nChiller,2026-07-14 15:00,2026-07-14 15:40\n' > log.csv

# The first claim is rejected, since 15:30 is missing. The second earns 3800 + 0 + 4200 Wh.
claim=$api/facilities/$mill/claims/$event
curl -s $claim --oauth2-bearer $ann -F intervals=@a.csv -F log=@log.csv
curl -s $claim --oauth2-bearer $ann -F intervals=@a.csv -F intervals=@b.csv -F log=@log.csv
curl -s $claim/settlement.csv --oauth2-bearer $ann
```

## Routes

`CLAIM` stands for `/facilities/:facility/claims/:event`. A *reader* is the facility's manager, an
auditor or the operator. A list has `items` and `next`, and takes `?limit=` and `?from=NEXT`.

| Route | Who | What |
|-|-|-|
| `POST /join`, `/login`, `/logout` | Anyone | The first two take `name` and `password`, and return a bearer `token` |
| `PUT`, `DELETE /auditors/:name` | Operator | Appoints or dismisses a member as an auditor |
| `POST /events` | Operator | Takes `name`, `time_zone`, `start` and `end` |
| `DELETE /events/:event` | Operator | Withdraws an event that has no claims |
| `GET /events`, `/events/:event` | Any member | |
| `POST /facilities`, `PUT /facilities/:facility` | Operator | Takes `name`, `time_zone`, `manager` and `baseline_wh`, which has 96 amounts for 00:00 to 23:45 |
| `GET /facilities`, `/facilities/:facility` | Reader | |
| `GET CLAIM/form` | Manager | The quarter-hours to cover, and their baselines |
| `POST CLAIM` | Manager | The claim form, as multipart/form-data |
| `GET CLAIM`, `/facilities/:facility/claims` | Reader | The reduction, and each file's number, size and SHA-256 |
| `GET CLAIM/settlement.csv` | Reader | A row for each quarter-hour, with the file and line of its reading |
| `GET CLAIM/files/:file` | Reader | An original file, by its number |

## The claim form

It has any number of files called `intervals` and one called `log`: at most 500 files and 16 MiB in
all, of which the log may have 1 MiB. They're comma-separated, with a header, and other columns are
ignored. Times are ISO 8601, and are on the facility's clock unless they have a UTC offset.

- **An interval file** has `start`, which is when the quarter-hour began, and either `wh` or `kwh`.
- **The log** has `shed` and `restored`.

An accepted claim gets 201. A rejected one gets 422, with these lists:

| List | Has |
|-|-|
| `unreadable` | Each file that can't be read, with its first bad line and why. If there are any, the other lists are empty |
| `missing` | The start of each quarter-hour that has no reading |
| `doubled` | Each one that has several, with their `count`, and the file and line of the first ten |
| `outside_event` | Each period in the log that isn't within the event |

A 409 is `event_not_over`, `already_claimed`, or `facility_changed` if the operator edited the
facility during the upload. If an upload gets no reply, it's safe to send it again.

## What's proved, and what isn't

**Proved,** for any readings, log periods and baselines (src/settlement.stet):
- They're accepted exactly when each quarter-hour of the event has one reading and every period lies
  within the event. Otherwise the missing quarter-hours, the doubled ones and the periods outside are
  all found, and no others.
- Each quarter-hour earns its baseline less its reading, or zero if that's negative. The reduction is
  their sum, and never exceeds the baseline's total.

**Also proved,** taking sign-in and the store on trust:
- No route changes or removes an accepted claim's record.
- A facility's details and claims are opened only for its manager, an auditor or the operator.

**Checked on every save:** no facility is credited twice for a quarter-hour, only its manager adds a
claim, only the operator changes events and facilities, and a claim's event stays as it was.

**Only tested:** reading the form and its files, placing local times (including days of 92 and 100
quarter-hours), picking each quarter-hour's baseline, and writing the replies and the sheet. So is
keeping a claim and its files whole through races, crashes and disk faults. test/run.stet sends the
largest claims to the built server.
