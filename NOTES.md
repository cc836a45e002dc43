# Notes

## Rules that must always hold
1. A claim is accepted only if, across all its files, each of the facility's channels has exactly one
   reading in each quarter-hour of the event: 100 on a fall-back day, and 92 on a spring-forward day.
   Otherwise I'm told every one that's missing or doubled. A facility with no channels counts as
   having one import.
2. My reduction is the sum of what the quarter-hours earn, in watt-hours. Each earns my baseline less
   my use, which is my imports less my exports. None earns less than zero or more than its baseline,
   however much was exported.
3. A claim is accepted only if every curtailment period in its log lies within the event.
4. No facility is credited twice for the same quarter-hour.
5. An accepted claim's files and settlement sheet are never changed or lost, and a refused claim
   leaves nothing behind. README.md says when a save that's cut off leaves files until the next start.
6. A saved claim has just its event's quarter-hours. Its sheet traces every channel's reading to one
   of the claim's own interval files, and no later change of channels alters it.
7. Only a facility's manager can claim for it. Only they, the operator and the auditors can see it
   and its claims, even in an event's totals, and only the operator can set its baseline or call an
   event.
8. An event's `claim_count` and `reduction_wh` are exactly the count and the sum of the list that I get
   for it, across all the pages. Each listed reduction is the one on that claim's sheet, whatever has
   since changed about the facility.
9. No reading is credited to a channel, or in a unit, that its own row or a header above it contradicts,
   by README.md's rules for the `channel` and `unit` columns and a second header.

## Other rules
- An event starts and ends on quarter-hours, has at most 3,000 of them, and can't be edited. It may
  be entered after it happened, and may overlap another. It starts in the years 1980 to 8999, in UTC.
- The operator sets a facility's baseline and channels, and a claim uses those that stand when it's
  accepted. `"channels": null` is refused, and putting them in another order counts as a change.
- A claim that could no longer be begun when it has arrived gets the refusal that a fresh one would,
  even if its form would get 400 or 413. That goes by the member's present session and role too.
- Otherwise, a change of channels during an upload gets `facility_changed` even if the claim would have
  got 422. Any other change to the facility gets it only if the claim would have been accepted.
- Sessions are also checked every 30 s during an upload, which gets 504 if its member has logged out or
  been dismissed as an auditor. A good claim that arrives between that dismissal and the check gets 403.
- Any registered facility may claim for any event, with no enrollment and no deadline. An accepted
  claim can't be corrected.
- A claim waits until its event is over. It's refused whole if any of the event's quarter-hours is
  already in one of the facility's claims.
- The service works out the reduction. The form has no figure of the manager's own, and a text field
  or an unknown file in it is refused. The NAME in `intervals.NAME` has to be a channel that the
  facility had when the upload began.
- A row outside the event needs only a readable time, and may be doubled. One that's even partly
  inside has to start on a quarter-hour.
- A whole file has to be well-formed CSV, even in rows that name none of the facility's channels. A
  row that isn't blank has as many cells as the header, and a cell with a quote in it has to be
  quoted. Only a column that isn't read may repeat a name.
- A second header may begin with a byte-order mark, as the first may. One that differs is refused even
  if no reading in the event follows it.
- A reading or a baseline is whole watt-hours, from 0 to 10^12, though a quarter-hour's use may be
  more. Nothing is rounded, and a negative reading is refused, even for an export.
- In an interval file, a time in the repeated hour that has no offset is the first pass, until its
  channel's rows have reached that pass of it. Then it's the second. If a channel's rows go back into
  that hour or back from it, and such a time may be in the event, the file is refused. Each channel
  starts afresh in each file, so one that begins in the second pass needs offsets.
- In the log or an event, a time in the repeated hour needs an offset.
- A time that the clocks skip is refused, except in an interval file's rows outside the event.
- A date with no time is midnight at its start. Times are read to the microsecond.
- Both passes of a repeated hour use the same baseline amounts.
- The log needs at least one period. A period may touch the event's edges, overlap another or have
  no length, and the log doesn't affect the reduction.
- A facility has one manager. A new one sees its earlier claims, and the old one no longer does.
- An event's totals and list have every claim for the operator and the auditors. For anyone else they
  have those of the facilities that they manage now, whoever submitted them, so a member with none
  gets zeros and an empty list.
- A claim counts only for the event that it was sent for, even if it earned nothing. An event's
  `reduction_wh` is an exact JSON number, even past 64 bits.
- Anyone may sign up, but sees only the events until the operator gives them a facility or makes
  them an auditor. Accounts can't be deleted.
- A member may have four uploads under way, each until its reply has been read. One that's silent for
  a minute gets 408, and one that's still arriving after 30 minutes gets 504.
- A good claim is refused for memory unless there's room for all that saving it may take, which is 4 to
  45 MB. So a small one may be accepted after a large one was refused. A faulty one still gets its 422.
- A file's name may have 255 bytes, a file 1,000 columns, and a facility may keep 16 GiB in 100,000
  files.
- Time zone rules are built into the program, so a change in the law needs a new build.
