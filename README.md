# Curtailment Claim Uploads

An HTTP service that settles claims for the energy that a facility didn't use during a
demand-response event. A manager uploads the meter's interval files and a curtailment log. The
service lines the readings up with the event's quarter-hours, and either lists what's missing or
doubled, or accepts the claim and keeps its files and settlement sheet for the auditors.

## Running it

    stet build
    OPERATOR_NAME=grid OPERATOR_PASSWORD='a long password' tmp/main

Those settings create the grid operator's account. It listens on `HOST` (127.0.0.1) and `PORT`
(8080), and saves everything in the folder `DATA` (data/). Every accepted claim also stays in memory
(see [Memory](#memory)). Data from before channels opens as it is, but going back to that build takes a
backup. In another terminal:

```sh
api=http://127.0.0.1:8080
field() { python3 -c "import json, sys; print(json.load(sys.stdin)['$1'])"; }
grid=$(curl -s $api/login --json '{"name": "grid", "password": "a long password"}' | field token)
ann=$(curl -s $api/join --json '{"name": "ann", "password": "another long one"}' | field token)

# The operator registers a facility that normally uses 5 kWh a quarter-hour, and calls an event.
mill=$(curl -s $api/facilities --oauth2-bearer $grid --json '{"name": "Mill", "manager": "ann",
  "time_zone": "America/New_York", "baseline_wh": ['"$(yes 5000 | head -96 | paste -sd,)"']}' | field id)
event=$(curl -s $api/events --oauth2-bearer $grid --json '{"name": "Heat wave",
  "time_zone": "America/New_York", "start": "2026-07-14T15:00", "end": "2026-07-14T15:45"}' | field id)

printf 'start,wh\n2026-07-14 15:00,1200\n2026-07-14 15:15,5300\n' > a.csv
printf 'start,kwh\n2026-07-14 15:30,0.8\n' > b.csv
printf 'equipment,shed,restored\nChiller,2026-07-14 15:00,2026-07-14 15:40\n' > log.csv

# The first claim is rejected, since 15:30 is missing. The second earns 3800 + 0 + 4200 Wh.
claim=$api/facilities/$mill/claims/$event
curl -s $claim --oauth2-bearer $ann -F intervals=@a.csv -F log=@log.csv
curl -s $claim --oauth2-bearer $ann -F intervals=@a.csv -F intervals=@b.csv -F log=@log.csv
curl -s $claim/settlement.csv --oauth2-bearer $ann
curl -s $api/events/$event/claims --oauth2-bearer $grid
```

## Routes

`CLAIM` stands for `/facilities/:facility/claims/:event`. A *reader* is the facility's manager, an
auditor or the operator. A list has `items` and `next`, and takes `?limit=` and `?from=NEXT`.

| Route | Who | What |
|-|-|-|
| `POST /join`, `/login`, `/logout` | Anyone | The first two take `name` and `password`, and return a bearer `token` |
| `PUT`, `DELETE /auditors/:name` | Operator | Appoints or dismisses a member as an auditor |
| `POST /events` | Operator | Takes `name`, `time_zone`, `start` and `end` |
| `DELETE /events/:event` | Operator | Withdraws an event that has no claims |
| `GET /events`, `/events/:event` | Any member | With `claim_count` and `reduction_wh`, the count and the sum of the list that the caller gets for it |
| `GET /events/:event/claims` | Any member | Its accepted claims, from the facilities that the caller is a reader of |
| `POST /facilities`, `PUT /facilities/:facility` | Operator | Takes `name`, `time_zone`, `manager`, `baseline_wh`, which has 96 amounts for 00:00 to 23:45, and optionally `channels` |
| `GET /facilities`, `/facilities/:facility` | Reader | |
| `GET CLAIM/form` | Manager | The channels and quarter-hours to cover, and their baselines |
| `POST CLAIM` | Manager | The claim form, as multipart/form-data |
| `GET CLAIM`, `/facilities/:facility/claims` | Reader | The reduction, and each file's number, size and SHA-256 |
| `GET CLAIM/settlement.csv` | Reader | A row for each quarter-hour, with the file and line of each reading |
| `GET CLAIM/files/:file` | Reader | An original file, by its number |

An event's claims are listed in the order of `GET /facilities`. Each has `facility`, `facility_name` as
it stands now, and the `submitted_by`, `accepted_at` and `reduction_wh` of its own summary. The operator
and the auditors get an event's whole list and totals, and a manager gets just their own share.

## The claim form

It has any number of files called `intervals` or `intervals.NAME`, and one called `log`: at most 500
files and 16 MiB in all, of which the log may have 1 MiB. They're comma-separated, with a header, and
other columns are ignored. Times are ISO 8601, and are on the facility's clock unless they have a UTC
offset.

- **An interval file** has `start`, which is when the quarter-hour began, and either `wh` or `kwh`. If
  it has a `unit` column, each reading in the event needs that cell to be blank or the name of the
  amount's column, in any case. Otherwise the file is unreadable, and nothing is converted.
- **The log** has `shed` and `restored`.

In an interval file, a later row whose `start` cell says `start` is a second header, as where two
exports were joined. It makes the file unreadable unless it has the first one's names in the same order,
apart from case and surrounding spaces. One that does is ignored where the `channel` column decides whose
each row is, since it names no channel. Elsewhere it's refused, since it has no time.

An accepted claim gets 201. A rejected one gets 422, with these lists:

| List | Has |
|-|-|
| `unreadable` | Each file that can't be read, with its first bad line and why. If there are any, the other lists are empty |
| `missing` | The start of each quarter-hour that has no reading |
| `doubled` | Each one that has several, with their `count`, and the file and line of the first ten |
| `outside_event` | Each period in the log that isn't within the event |
| `channels` | The `name`, `missing` and `doubled` of each channel at fault, in registered order. A doubled entry shows two readings. If the facility has channels, the rejection's own `missing` and `doubled` are empty |

A 409 is `event_not_over`, `already_claimed`, or `facility_changed` if the operator edited the
facility during the upload. A claim that could no longer be begun by the time it has arrived, as when its
event has been withdrawn, gets the refusal that a fresh one would, whether it's good or faulty. If an upload
gets no reply, it's safe to send it again.

## Channels

A facility may have up to 12 `channels`, such as `{"name": "main", "direction": "import"}`. A
direction is `import` or `export`, and a list that isn't empty needs an import. A name is 1 to 32
ASCII letters, digits, hyphens or underscores, and doesn't begin with a hyphen. Names are compared
exactly, and none may repeat. An update that leaves `channels` out keeps them, and `[]` removes them.

Each channel needs exactly one reading in each quarter-hour. A claim may mix two ways of naming it:
- **A file in `intervals.NAME`** is all that channel's. It's unreadable if it has a `channel` column, and
  a reading in the event names another of the facility's channels there. Any other cell of that column
  is ignored. A NAME that the facility doesn't have gets 400.
- **A file in `intervals`** needs a `channel` column. A row that names none of the facility's channels
  is ignored. Channels may alternate or follow one another, even through a repeated hour.

An export's amounts are written as an import's, never negative. A quarter-hour's use is its imports
less its exports, or zero if that's negative, so power that's sold earns nothing.

The sheet's columns are `start`, `baseline_wh`, `used_wh` and `reduction_wh`, and then for each channel
`NAME.import_wh` or `NAME.export_wh`, `NAME.file`, `NAME.file_name` and `NAME.line`. It keeps the
channels that the facility had when the claim was accepted.

A facility with no channels is settled as one import. Any `channel` column is ignored, and its sheet's
last columns are just `file`, `file_name` and `line`.

## Memory

Accepted claims stay in memory for good, though their files don't. They may fill about three quarters
of `STET_MEMORY`, which is the container's or the machine's memory unless it's set.

| Claims of | That fit in `STET_MEMORY=1G` |
|-|-|
| 3,000 quarter-hours by 12 channels | About 350 |
| 3,000 quarter-hours by one channel | About 1,100 |
| 96 quarter-hours by one channel | About 30,000 |

A good claim that there's no room to save gets 507 `memory` before any of its files is written, however
often it's sent. If accepted claims are what fills the memory, restart with a larger `STET_MEMORY`.

The largest upload takes about 200 MB while it's decided, so claims take turns when memory is short. If
too many arrive at once, some get 500 or 503 and have to be sent again.

**A refused claim's files stay in `DATA`/blobs only if its save is cut off** after it began to write them.
That happens when:
- The server crashes, is killed or loses power during the save, or a shutdown doesn't wait for it.
- The disk fails during the save.
- The save had room when it began, but other requests then took it, as when many large uploads arrive
  at once. The runtime stops the request, which gets 500, 503 or 507, and logs `task stopped`.

Each time leaves at most that one form's files, or 16 MiB, and nobody can download them. The next start
deletes them. If no claim has ever been accepted, they wait for the first start after one has.

## Limits

- A repeated hour that's listed once without offsets is taken as its first pass. If the meter really
  kept the second, an event that ends within the first is paid from the wrong readings.
- A file that doesn't contradict itself is taken at its word, even if that overpays:
  - With no `channel` column, two files may be sent in each other's fields, or one for both an import and
    an export.
  - Rows of a channel that isn't registered are ignored without a warning. If the facility has none,
    every row counts as energy, whatever its `channel` says.
  - Only a cell that says `start` marks a second header. So a joined export that calls that column
    something else, as in `channel,time,kwh` after `channel,start,wh`, may be read in the first one's unit.
  - An `end` column is ignored, so a five-minute reading counts as a whole quarter-hour's.
  - A last line needs no line ending, so one that's cut short in its amount has a smaller amount.
  - Any UTC offset is believed, so the range `09:30-09:45` is read as 09:30 at UTC-09:45.
- A quoted cell may hold a line break. So two ditto marks (`"`) in a log's notes make one cell of what lies
  between them, and a period there isn't checked.
- A facility that's registered twice can be paid twice, and neither can be removed.
- No claim can be voided. One for an event that was called by mistake keeps that event from being
  withdrawn, and keeps the facility out of any other at the same time.
- A facility that has kept 100,000 files gets 507 for its later claims, and no route frees any.
- Members' names may look alike, as with a Cyrillic `а` in `аnn`, so type a manager's name and don't paste
  it.
- The operator or an auditor may manage a facility. So the operator can set their own baseline and
  claim against it, and an auditor can claim for a facility that they audit.
- A sheet is written from its saved figures at each download, so new time zone rules can relabel its
  times. They're still the same moments.
- Passwords can't be changed, and an operator can't be removed. If one is stolen, the operator can
  move a facility to a new account, or dismiss an auditor.

## What's proved, and what isn't

**The verdict is proved** for any uploaded files, starting from the readings and periods that each is
parsed into (src/assessment.stet, src/settlement.stet):
- A claim is accepted exactly when every file can be read, each of the facility's channels has one
  reading in each quarter-hour of the event across all the files, and every period lies within the
  event.
- A rejection names every unreadable file. If there's none, it lists every missing quarter-hour and
  every doubled one with its count, for each channel at fault, and every period outside the event, in
  order and with no others.
- A quarter-hour's use is its imports less its exports, and it earns its baseline less its use. Either
  is zero if that's negative. The reduction is the sum of what the quarter-hours earn.
- No quarter-hour earns less than zero or more than its baseline, however much was exported.
- A quarter-hour's baseline is the amount for its time on the facility's clock, taking the zone's UTC
  offset on trust. The blank form shows the same amounts.
- The verdict isn't altered before it's handed on, to be saved or to be sent as the 422.

The proofs that follow take the store and sign-in on trust.

**The saved data's rules are proved** for every route, and are checked on every save too
(src/state.stet):
- An accepted claim's record is never changed or removed, and nor is its event.
- A claim is saved with each of its event's quarter-hours once, and no others.
- It's saved with the channels that its facility then has, and each quarter-hour has as many readings
  as there are channels, or one if there are none.
- Each of its readings points to one of its own interval files.

**Access is partly proved** (src/access.stet, src/claims.stet, src/records.stet):
- A facility's name, time zone, baseline and channels, and the contents of its claims, are opened for
  no caller but its manager, an auditor or the operator. Hiding who manages it, and which events it
  has claimed for, is only tested.
- The lookups behind the form, an upload, and a claim's summary, sheet and files give anyone else
  the same 404, whether or not the facility or the claim exists.
- The check that lets a claim in passes just for the manager, once the event is over, if no earlier
  claim is found for that time. Finding one is only tested, and so is making that check before an
  upload, once it has arrived and again as it's saved.

**An event's totals and list are partly proved** (src/event_claims.stet):
- The totals of all the facilities are worked out only for an auditor or the operator. That those
  totals are right, which is what payments go by, is only tested.
- Anyone else's totals are exactly the count and the sum of the event's claims from the facilities that
  they manage.
- An item for the list is made only for its facility's manager, an auditor or the operator. It has the
  facility's present name, and the submitter, time and reduction that were saved with the claim.

**An upload is proved to count as under way while its verdict is being sent** (src/main.stet). That a
member may have just four, and so can't fill the memory with unread rejections, is only tested.

**A claim's files are proved to be written only after it has passed the check for memory,** in its own turn
(src/main.stet). That the check asks for enough, and so no file is left behind, is only tested.

**Checked on every save, but not proved:** no facility is credited twice for a quarter-hour, only its
manager adds a claim, and only the operator changes events and facilities.

**Only tested:**
- Who has which role.
- That a manager, an auditor or the operator does get the facilities, claims and totals that they may
  see. They're proved to pass the access check, but a route could still refuse them afterward.
- That a claim isn't saved with an old baseline, if that changes during its upload.
- Taking the files out of the form, and parsing them so that no row or period is dropped or misread.
  That includes which channel a field or a row names.
- That a file is refused at the line where its channel, its unit or a second header disagrees, and that
  its readings are otherwise credited as it says. Drawn files are compared with a plain model.
- That a claim which could no longer be begun is refused as a fresh one is, after any two of the changes
  that can happen during an upload.
- Which lists of channels can be registered, and that an update keeps them.
- That data from before channels opens, and gives the same sheets.
- Reading and writing local times, including days of 92 and 100 quarter-hours and the repeated hour.
- The files and lines that a rejection gives for a doubled quarter-hour, and writing the summaries
  and the sheet.
- That the settlement and the files are what's saved and sent back, and that they're kept whole
  through races, crashes and disk faults.
- That an event's list has each claim once and in order across its pages, that it matches the totals
  and the sheets, and that the reply shows the totals that were worked out.
- Sequences of claims, new baselines, new channels, new managers and withdrawals, against a plain model.
- That no reply, list or count tells another manager of a facility or its claims. How long a reply
  takes isn't covered.
- The largest claims, with no channels and with 12, which test/largest_claims.stet sends to the built server.
- That claims refused for memory leave no files. test/full_memory.stet fills the built server with each
  largest kind of claim, and slow/full_gibibyte.stet, which the gate doesn't run, fills 1 GiB.
