# Notes

## Rules that must always hold
1. A claim is accepted only if, across all its files, each of the facility's channels has exactly one
   reading in each quarter-hour of the event: 100 on a fall-back day, and 92 on a spring-forward day.
   Otherwise I'm told every one that's missing or doubled. A facility with no channels counts as
   having one import.
2. My reduction is the sum of what the quarter-hours earn, in watt-hours. Each earns my baseline less
   my use, which is my imports less my exports. None earns less than zero or more than its baseline,
   however much was exported.
3. A claim is accepted only if every curtailment period in its log lies within the event.
4. No facility is credited twice for the same quarter-hour.
5. An accepted claim's files and settlement sheet are never changed or lost, whatever later changes
   about its facility. The sheet has just its event's quarter-hours, and traces every channel's reading
   to one of the claim's own interval files.
6. A refused claim leaves nothing behind. README.md says when a save that's cut off leaves files until
   the next start.
7. Only a facility's manager can claim for it. Only they, the operator and the auditors can see it
   and its claims, even in an event's totals, and only the operator can set its baseline and channels
   or call an event.
8. An event's `claim_count` and `reduction_wh` are exactly the count and the sum of the list that I get
   for it, across all the pages. Each listed reduction is the one on that claim's sheet.
9. No reading is credited to a channel, or in a unit, that its own row or a header above it contradicts,
   by README.md's rules for the `channel` and `unit` columns and a second header.

## Other rules
These are the ones that neither SPEC.md nor README.md gives.

### Events and facilities
- An event starts and ends on quarter-hours, has at most 3,000 of them, and can't be edited. It may
  be entered after it happened, and may overlap another. It starts in the years 1980 to 8999, in UTC.
- Any registered facility may claim for any event, with no enrollment and no deadline.
- A claim uses the baseline and channels that stand when it's accepted.
- `"channels": null` is refused, and putting the channels in another order counts as a change.
- A facility has one manager. A new one sees its earlier claims, and the old one no longer does.
- A claim counts only for the event that it was sent for, even if it earned nothing. An event's
  `reduction_wh` is an exact JSON number, even past 64 bits.

### Uploads
- A member may have four uploads under way, each until its reply has been read. One that's silent for
  a minute gets 408, and one that's still arriving after 30 minutes gets 504.
- Sessions are checked every 30 s during an upload, which gets 504 if its member has logged out or
  been dismissed as an auditor. A good claim that arrives between that dismissal and the check gets 403.
- The form has no figure of the manager's own, and a text field or an unknown file in it is refused.
  The NAME in `intervals.NAME` goes by the channels that the facility had when the upload began.
- A file's name may have 255 bytes.

### Files
- A whole file has to be well-formed CSV of at most 1,000 columns, even in rows that name none of the
  facility's channels. A row that isn't blank has as many cells as the header, and a cell with a quote
  in it has to be quoted. Only a column that isn't read may repeat a name.
- Any header may begin with a byte-order mark. A second one that differs is refused even if no reading
  in the event follows it.
- A row outside the event needs only a readable time, and may be doubled. One that's even partly
  inside has to start on a quarter-hour.
- A reading or a baseline is whole watt-hours, from 0 to 10^12, though a quarter-hour's use may be
  more. Any other amount is refused, and nothing is rounded.
- The log needs at least one period. A period may touch the event's edges, overlap another or have
  no length, and the log doesn't affect the reduction.

### Times
- A date with no time is midnight at its start. Times are read to the microsecond.
- A time that the clocks skip is refused, except in an interval file's rows outside the event.
- In the log or an event, a time in the repeated hour needs an offset. In an interval file, one with no
  offset is the first pass, until its channel's rows have reached that pass of it. Then it's the second.
  If a channel's rows go back into that hour or back from it, and such a time may be in the event, the
  file is refused. Each channel starts afresh in each file, so one that begins in the second pass needs
  offsets.
- Both passes of a repeated hour use the same baseline amounts.
