# Curtailment Claim Uploads

When the grid operator calls a demand-response event, businesses cut their load, and later claim payment
for the energy that they didn't use. This HTTP service settles those claims.

A facility's manager uploads the meter's interval files, and a log of when equipment was shed and
restored. The service lines the readings up with the event's quarter-hours, and compares each with
the facility's *baseline*, which is what it normally uses at that time. It either rejects the claim
and lists what's missing or doubled, or accepts it and keeps its files and a settlement sheet for
the auditors.

## Running it

Build the server, and start it with a name and a password for the grid operator's account:

```sh
stet build
OPERATOR_NAME=grid OPERATOR_PASSWORD='a long password' tmp/main
```

It listens on `HOST` (127.0.0.1) and `PORT` (8080), and saves everything in the folder `DATA`
(data/). Every accepted claim also stays in memory (see [Memory](#memory)). Data that was saved
before facilities had channels opens as it is, but going back to that build takes a backup.

## Settling a claim

Run these commands in another terminal, in an empty folder. They need Python 3, and curl 7.82 or later.

Ann joins, and the operator registers her mill, which normally uses 5,000 Wh in each quarter-hour.
Then the operator calls an event of three quarter-hours.

```sh
api=http://127.0.0.1:8080
field() { python3 -c "import json, sys; print(json.load(sys.stdin)['$1'])"; }
grid=$(curl -s $api/login --json '{"name": "grid", "password": "a long password"}' | field token)
ann=$(curl -s $api/join --json '{"name": "ann", "password": "another long one"}' | field token)

mill=$(curl -s $api/facilities --oauth2-bearer $grid --json '{"name": "Mill", "manager": "ann",
  "time_zone": "America/New_York", "baseline_wh": ['"$(yes 5000 | head -96 | paste -sd, -)"']}' | field id)
event=$(curl -s $api/events --oauth2-bearer $grid --json '{"name": "Heat wave",
  "time_zone": "America/New_York", "start": "2026-07-14T15:00", "end": "2026-07-14T15:45"}' | field id)
claim=$api/facilities/$mill/claims/$event
```

Ann has two interval files and a log, but she forgets to send the second file.

```sh
printf 'start,wh\n2026-07-14 15:00,1200\n2026-07-14 15:15,5300\n' > a.csv
printf 'start,kwh\n2026-07-14 15:30,0.8\n' > b.csv
printf 'equipment,shed,restored\nChiller,2026-07-14 15:00,2026-07-14 15:40\n' > log.csv
curl -s $claim --oauth2-bearer $ann -F intervals=@a.csv -F log=@log.csv | python3 -m json.tool
```

The claim is rejected, since 15:30 has no reading:

```json
{
    "error": "claim_rejected",
    "message": "Each quarter-hour needs exactly one reading, and each period must be within the event.",
    "unreadable": [],
    "missing": [
        "2026-07-14T15:30:00-04:00"
    ],
    "doubled": [],
    "outside_event": [],
    "channels": []
}
```

She sends it again with both files, and downloads its settlement sheet.

```sh
curl -s $claim --oauth2-bearer $ann -F intervals=@a.csv -F intervals=@b.csv -F log=@log.csv | field reduction_wh
curl -s $claim/settlement.csv --oauth2-bearer $ann
```

It's accepted, and earns 8,000 Wh. At 15:15 the mill used more than its baseline, which counts as zero.

```text
8000
start,baseline_wh,used_wh,reduction_wh,file,file_name,line
2026-07-14T15:00:00-04:00,5000,1200,3800,1,a.csv,2
2026-07-14T15:15:00-04:00,5000,5300,0,1,a.csv,3
2026-07-14T15:30:00-04:00,5000,800,4200,2,b.csv,2
```

## Routes

Anyone may join, but a new member sees only the events until the operator gives them a facility or
makes them an auditor. In this table, a *reader* is the facility's manager, an auditor or the
operator, and `CLAIM` stands for `/facilities/:facility/claims/:event`.

| Route | Who | What |
|-|-|-|
| `GET /healthz` | Anyone | Answers 200 while the server is ready, and needs no token |
| `POST /join`, `/login` | Anyone | Takes `name` and `password`, and returns a bearer `token` |
| `POST /logout` | Any member | Ends that token's session |
| `PUT`, `DELETE /auditors/:name` | Operator | Appoints or dismisses a member as an auditor |
| `POST /events` | Operator | Takes `name`, `time_zone`, `start` and `end` |
| `DELETE /events/:event` | Operator | Withdraws an event that has no claims |
| `GET /events`, `/events/:event` | Any member | With `claim_count` and `reduction_wh`, the count and the sum of the list that the caller gets for it |
| `GET /events/:event/claims` | Any member | Its accepted claims, from the facilities that the caller is a reader of |
| `POST /facilities`, `PUT /facilities/:facility` | Operator | Takes `name`, `time_zone`, `manager`, `baseline_wh`, which has 96 amounts for 00:00 to 23:45, and optionally `channels` |
| `GET /facilities`, `/facilities/:facility` | Reader | Lists the caller's facilities, or shows one's details |
| `GET CLAIM/form` | Manager | The channels and quarter-hours to cover, and their baselines |
| `POST CLAIM` | Manager | The claim form, as multipart/form-data |
| `GET CLAIM`, `/facilities/:facility/claims` | Reader | The reduction, and each file's number, size and SHA-256 |
| `GET CLAIM/settlement.csv` | Reader | A row for each quarter-hour, with the file and line of each reading |
| `GET CLAIM/files/:file` | Reader | An original file, by its number |

A list has `items` and `next`, and takes `?from=NEXT` and `?limit=`, which is 50 by default and at
most 200. The events, and a facility's claims, begin with the event that was called last.

An event's claims are listed in the order of `GET /facilities`. Each has `facility`, `facility_name`
as it stands now, and the `submitted_by`, `accepted_at` and `reduction_wh` of its own summary. The
operator and the auditors get an event's whole list and totals. Anyone else gets those of the
facilities that they manage now, whoever submitted the claims, so a member with none gets zeros and
an empty list.

## The claim form

The form has any number of files called `intervals` or `intervals.NAME`, and one called `log`: at
most 500 files and 16 MiB in all, of which the log may have 1 MiB. They're comma-separated, with a
header, and other columns are ignored. Times are ISO 8601, and are on the facility's clock unless
they have a UTC offset.

- **An interval file** has `start`, which is when the quarter-hour began, and either `wh` or `kwh`. If
  it has a `unit` column, each reading in the event needs that cell to be blank or the name of the
  amount's column, in any case. Otherwise the file is unreadable, and nothing is converted.
- **The log** has `shed` and `restored`.

In an interval file, a later row whose `start` cell says `start` is a second header, as where two
exports were joined. It makes the file unreadable unless it has the first one's names in the same
order, apart from case and surrounding spaces. One that does is ignored where the `channel` column
decides whose each row is, since it names no channel. Elsewhere it's refused, since it has no time.

An accepted claim gets 201. A rejected one gets 422, with these lists:

| List | Has |
|-|-|
| `unreadable` | Each file that can't be read, with its first bad line and why. If there are any, the other lists are empty |
| `missing` | The start of each quarter-hour that has no reading |
| `doubled` | Each one that has several, with their `count`, and the file and line of the first ten |
| `outside_event` | Each period in the log that isn't within the event |
| `channels` | The `name`, `missing` and `doubled` of each channel at fault, in registered order. A doubled entry shows two readings. If the facility has channels, the rejection's own `missing` and `doubled` are empty |

A claim may also get 409, with one of these codes:

| Code | When |
|-|-|
| `event_not_over` | The event hasn't ended yet |
| `already_claimed` | Any of the event's quarter-hours is already in one of the facility's claims |
| `facility_changed` | The operator changed the facility during the upload. A change of channels gets this even if the claim would have got 422, and any other change only if it would have been accepted |

If a claim could no longer be begun by the time it has arrived, as when its event has been
withdrawn, it gets the refusal that a fresh one would. That goes by the member's present session and
role too, and it comes before `facility_changed`, a 422, or a 400 or 413 for the form. If an upload
gets no reply, it's safe to send it again.

## Channels

A facility may have up to 12 `channels`, such as `{"name": "main", "direction": "import"}`. A
direction is `import` or `export`, and a list that isn't empty needs an import. A name is 1 to 32
ASCII letters, digits, hyphens or underscores, and doesn't begin with a hyphen. Names are compared
exactly, and none may repeat. An update that leaves `channels` out keeps them, and `[]` removes them.

Each channel needs exactly one reading in each quarter-hour. A claim may mix two ways of naming it:
- **A file in `intervals.NAME`** is all that channel's. It's unreadable if it has a `channel`
  column, and a reading in the event names another of the facility's channels there. Any other cell
  of that column is ignored. A NAME that the facility doesn't have gets 400.
- **A file in `intervals`** needs a `channel` column. A row that names none of the facility's channels
  is ignored. Channels may alternate or follow one another, even through a repeated hour.

An export's amounts are written as an import's, never negative. A quarter-hour's use is its imports
less its exports, or zero if that's negative, so power that's sold earns nothing.

The sheet's columns are `start`, `baseline_wh`, `used_wh` and `reduction_wh`, and then for each channel
`NAME.import_wh` or `NAME.export_wh`, `NAME.file`, `NAME.file_name` and `NAME.line`. It keeps the
channels that the facility had when the claim was accepted.

A facility with no channels is settled as one import. Any `channel` column is ignored, and its sheet's
last columns are just `file`, `file_name` and `line`.

## Memory

Accepted claims stay in memory for good, though their files don't. They may fill about three quarters
of `STET_MEMORY`, which is the container's or the machine's memory unless it's set.

| Claims of | That fit in `STET_MEMORY=1G` |
|-|-|
| 3,000 quarter-hours by 12 channels | About 350 |
| 3,000 quarter-hours by one channel | About 1,100 |
| 96 quarter-hours by one channel | About 30,000 |

A good claim needs room for all that saving it may take, which is 4 to 45 MB. Otherwise it gets 507
`memory` before any of its files is written, however often it's sent. So a small claim may be
accepted after a large one was refused, and a faulty one still gets its 422. If accepted claims are
what fills the memory, restart with a larger `STET_MEMORY`.

The largest upload takes about 200 MB while it's decided, so claims take turns when memory is short. If
too many arrive at once, some get 500 or 503 and have to be sent again.

**A refused claim's files stay in `DATA`/blobs only if its save is cut off** after it began to write
them. That happens when:
- The server crashes, is killed or loses power during the save, or a shutdown doesn't wait for it.
- The disk fails during the save.
- The save had room when it began, but other requests then took it, as when many large uploads arrive
  at once. The runtime stops the request, which gets 500, 503 or 507, and logs `task stopped`.

Each time leaves at most that one form's files, or 16 MiB, and nobody can download them. The next start
deletes them. If no claim has ever been accepted, they wait for the first start after one has.

## Limits

- A repeated hour that's listed once without offsets is taken as its first pass. If the meter really
  kept the second, an event that ends within the first is paid from the wrong readings.
- A file that doesn't contradict itself is taken at its word, even if that overpays:
  - With no `channel` column, two files may be sent in each other's fields, or one for both an
    import and an export.
  - Rows of a channel that isn't registered are ignored without a warning. If the facility has none,
    every row counts as energy, whatever its `channel` says.
  - Only a cell that says `start` marks a second header. So a joined export that calls that column
    something else, as in `channel,time,kwh` after `channel,start,wh`, may be read in the first
    one's unit.
  - An `end` column is ignored, so a five-minute reading counts as a whole quarter-hour's.
  - A last line needs no line ending, so one that's cut short in its amount has a smaller amount.
  - Any UTC offset is believed, so the range `09:30-09:45` is read as 09:30 at UTC-09:45.
- A quoted cell may hold a line break. So two ditto marks (`"`) in a log's notes make one cell of
  what lies between them, and a period there isn't checked.
- A facility that's registered twice can be paid twice, and neither can be removed.
- No claim can be corrected or voided. One for an event that was called by mistake keeps that event from
  being withdrawn, and keeps the facility out of any other at the same time.
- A facility may keep 16 GiB in 100,000 files, and no route frees any. Once it has that many files,
  its later claims get 507.
- Members' names may look alike, as with a Cyrillic `а` in `аnn`, so type a manager's name and don't
  paste it.
- The operator or an auditor may manage a facility. So the operator can set their own baseline and
  claim against it, and an auditor can claim for a facility that they audit.
- Time zone rules are built into the program, so a change in the law needs a new build. A sheet is
  written from its saved figures at each download, so new rules can relabel its times. They're still
  the same moments.
- Passwords can't be changed, accounts can't be deleted, and an operator can't be removed. If a
  password is stolen, the operator can move a facility to a new account, or dismiss an auditor.

## What's proved, and what's only tested

`stet prove --thorough` proves the first list below for every input, and
`stet test --thorough --scripts` runs the tests behind the second. In short, the verdict is proved
once the files have been parsed, and parsing them is only tested. The proofs take the store, sign-in
and each time zone's UTC offsets on trust.

### Proved

- **The verdict.** Starting from the readings and periods that the files are parsed into, a claim
  passes exactly when every file can be read, each of the facility's channels has one reading in
  each quarter-hour of the event, and every period lies within the event. The verdict isn't altered
  before it's handed on, to be saved or to be sent as the 422.
- **A rejection.** It names every unreadable file. If there's none, it lists every missing
  quarter-hour and every doubled one with its count, for each channel at fault, and every period
  outside the event. They're in order, with no others.
- **The reduction.** A quarter-hour's use is its imports less its exports, and it earns its baseline
  less its use. Either is zero if that's negative, so none earns less than zero or more than its
  baseline. The reduction is the sum of what they earn. Each baseline is the amount for its time on
  the facility's clock, and the blank form shows the same amounts.
- **Saved claims.** No route changes or removes an accepted claim's record, or its event. A claim is
  saved with just its event's quarter-hours, once each, and with the channels that its facility then
  has. Each quarter-hour has as many readings as there are channels, or one if there are none, and
  each reading points to one of the claim's own interval files. The server also checks these on
  every save.
- **Access.** A facility's name, time zone, baseline and channels, and the contents of its claims,
  are opened for no caller but its manager, an auditor or the operator. The lookups behind the form,
  an upload, and a claim's summary, sheet and files give anyone else the same 404, whether or not
  the facility or the claim exists. The check that lets a claim in passes just for the manager, once
  the event is over, if no earlier claim is found for that time.
- **An event's totals and list.** The totals of all the facilities are worked out only for an
  auditor or the operator. Anyone else's are exactly the count and the sum of the claims from the
  facilities that they manage. An item for the list is made only for a reader of its facility. It
  has the facility's present name, and the submitter, time and reduction that were saved with the
  claim.
- **Memory.** An upload still counts as under way while its verdict is being sent. A claim's files
  are written only after it has passed the check for memory, in its own turn.

### Only tested

- **Reading the files.** Tests check that the files are taken out of the form, and that no row or
  period is dropped or misread. That covers local times, days of 92 and 100 quarter-hours, the
  repeated hour, and which channel a field or a row names. Drawn files are compared with a plain
  model, to check that each is refused at the line where its channel, its unit or a second header
  disagrees, and is otherwise credited as it says.
- **Replies.** Tests check the summaries, the sheet, and the files and lines that a rejection gives
  for a doubled quarter-hour.
- **Saved claims.** Tests check that the settlement and the files are what's saved and sent back,
  and that they're kept whole through races, crashes and disk faults. Data from before channels has
  to open and give the same sheets. Sequences of claims, new baselines, new channels, new managers
  and withdrawals are compared with a plain model.
- **Rules that the server checks on every save.** No facility is credited twice for a quarter-hour,
  only its manager adds a claim, and only the operator changes events and facilities. A change that
  broke one of these would be refused, and the tests break each on purpose.
- **Letting a claim in.** Tests check that an earlier claim for the same time is found, and that the
  check is made before an upload, once it has arrived and again as it's saved. A claim mustn't be
  saved with an old baseline. After any two of the changes that can happen during an upload, one
  that could no longer be begun has to be refused as a fresh one is.
- **Access.** Tests check accounts, who has which role, and that each reader does get the
  facilities, claims and totals that they may see. No reply, list or count may tell another manager
  of a facility, who manages it, or what it has claimed for. How long a reply takes isn't covered.
- **Facilities.** Tests check which lists of channels can be registered, and that an update keeps them.
- **An event's totals and list.** The totals of all the facilities, which payments go by, are only
  tested to be right. Tests also check that a reply shows the totals that were worked out, and that
  the list has each claim once and in order across its pages, and matches the totals and the sheets.
- **Memory.** Tests check that a member may have just four uploads under way, and so can't fill the
  memory with unread rejections. test/largest_claims.stet sends the built server the largest claims,
  with no channels and with 12. test/full_memory.stet fills it with each largest kind, to show that
  the check for memory asks for enough and that refused claims leave no files.
  slow/full_gibibyte.stet does the same with 1 GiB, and is run by hand.
