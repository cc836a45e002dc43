# Notes

## Open questions
- **Should meter channels be added together?** The spec says that files often come one per channel,
  and also that each quarter-hour has exactly one reading across all files. The second wins: two
  channels that both cover a quarter-hour are refused as doubled. A facility with several live
  channels has to upload their total.
- **Where does a baseline come from?** The spec doesn't say. The operator sets it, since a manager
  could raise their own payment. A claim uses the baseline that stands when it's accepted.
- **Which facilities may claim for an event?** Any that the operator has registered. There's no
  enrollment by event, and no deadline.
- **Can an accepted claim be corrected?** Not here. The auditors' record is final.
- **Should every time in the repeated hour need an offset?** A file without offsets that lists that
  hour just once is taken to have its first pass. If the meter really kept the second, an event that
  ends within the first is paid from the wrong readings, and nothing in the file shows it. Requiring
  offsets would stop that, but would refuse the files of meters that can't write them.
- **May the operator or an auditor manage a facility?** They may. So the operator can set their own
  baseline and claim against it, and an auditor can claim for a facility that they audit.
- **Should the sheet be kept as a file?** Its figures are saved, and it's written from them at each
  download. If a new build has other time zone rules for that day, it shows the same moments by the
  new clock. A kept file would stay the same byte for byte.
- **How does someone recover from a stolen password?** No route changes a password or removes an
  operator. The operator can move a facility to a new account, or dismiss an auditor.

## Rules that must always hold
1. A claim is accepted only if, across all its files, each quarter-hour of the event has exactly one
   reading: 100 on a fall-back day, and 92 on a spring-forward day. Otherwise I'm told every one
   that's missing or doubled.
2. My reduction is the sum of the quarter-hours' differences from my baseline, in watt-hours, and
   none of them counts as negative.
3. A claim is accepted only if every curtailment period in its log lies within the event.
4. No facility is credited twice for the same quarter-hour.
5. An accepted claim's files and settlement sheet are never changed or lost, and a refused claim
   leaves nothing behind.
6. A saved claim has just its event's quarter-hours, and its sheet traces each one to one of the
   claim's own interval files.
7. Only a facility's manager can claim for it. Only they, the operator and the auditors can see it
   and its claims, and only the operator can set its baseline or call an event.

## Other rules
- An event starts and ends on quarter-hours, has at most 3,000 of them, and can't be edited. It may
  be entered after it happened, and may overlap another. It starts in the years 1980 to 8999, in UTC.
- A claim waits until its event is over. It's refused whole if any of the event's quarter-hours is
  already in one of the facility's claims.
- The service works out the reduction. The form has no figure of the manager's own, and a text field
  or an unknown file in it is refused.
- A row outside the event needs only a readable time, and may be doubled. One that's even partly
  inside has to start on a quarter-hour.
- A whole file has to be well-formed CSV. A row that isn't blank has as many cells as the header, and
  a cell with a quote in it has to be quoted. Only a column that isn't read may repeat a name.
- A reading or a baseline is whole watt-hours, from 0 to 10^12. Nothing is rounded, and a negative
  reading, as from exported power, is refused.
- In an interval file, a time in the repeated hour that has no offset is the first pass, until the
  file's rows have reached that pass of it. Then it's the second. If the rows go back into that hour
  or back from it, and such a time may be in the event, the file is refused. Each file starts afresh,
  so one that begins in the second pass needs offsets.
- In the log or an event, a time in the repeated hour needs an offset.
- A time that the clocks skip is refused, except in an interval file's rows outside the event.
- A date with no time is midnight at its start. Times are read to the microsecond.
- Both passes of a repeated hour use the same baseline amounts.
- The log needs at least one period. A period may touch the event's edges, overlap another or have
  no length, and the log doesn't affect the reduction.
- A facility has one manager. A new one sees its earlier claims, and the old one no longer does.
- Anyone may sign up, but sees only the events until the operator gives them a facility or makes
  them an auditor. Accounts can't be deleted.
- A member may have four uploads under way, each until its reply has been read. One that's silent for
  a minute gets 408, and one that's still arriving after 30 minutes gets 504.
- A file's name may have 255 bytes, a file 1,000 columns, and a facility may keep 16 GiB in 100,000
  files.
- Time zone rules are built into the program, so a change in the law needs a new build.
