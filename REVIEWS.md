# Reviews

The owner has closed all 19 of the questions below. Questions 1 and 14, and the `unit` half of 15, are now
refusals. The rest stay as they worked, and are in README.md or NOTES.md. Both bugs are fixed, within the
limit in README.md's Memory.

## 2027-01-07, at 0015925: no bug found

### What I tried
All of it was against the built server.
- **Settling.** 1,272 claims around the clock changes of 20 zones, with and without channels and
  offsets. Every sheet's times and figures matched a separate model.
- **An event's totals and list.** They matched those sheets for three managers, an auditor and the
  operator, at several page sizes, after 300 facility edits and after a crash. They also counted
  claims that the previous build had saved, going back and forth between the two builds.
- **Odd input.** Times, amounts, line endings, encodings, file names, cursors, a form that's cut
  short, and a file that holds pieces of a form.
- **Callers.** A stranger, a repeat, four claims at once, a withdrawal racing a claim, and a logout or
  a facility's change during an upload.
- **Storage.** Eight stops and kills while busy lost none of 8,293 accepted claims. A kept file that's
  cut short, altered or deleted gets 503, and is never sent wrong.
- **Size.** 16 MiB of the worst rows took under 0.4 s. The lists and sheets held up with 210
  claims of 12 channels by 3,000 quarter-hours, and 200 of 500 files. For a manager of 20,000
  facilities, 200 events take 1.4 s to list.

I didn't try a full disk, or new time zone rules.

### For the owner to decide
Each follows the rules as they're written, but could hurt someone. Unless it says otherwise, the event
is 15:00 to 15:45, the baseline is 5000, and the readings are 1000, 4000 and 500, which earn 9500.

**Files that are accepted and overpaid, with no warning**
1. Should a second header in a file be refused? Two exports joined into one `intervals` file have
   `channel,start,wh` with `main` at 1000, and then `channel,start,kwh` with `annex` at 3. The second
   header names no channel, so it's ignored, and 3 kWh is read as 3 Wh. It earns 11991, not 3000.
2. Should one file be refused for two channels? The same file as `intervals.main` and as
   `intervals.solar` (export) cancels itself out, and earns the whole baseline of 15000.
3. Should a file's last line need its line ending? One that's cut short in its last amount, so that
   500 becomes 50, earns 9950.
4. Should a reply say which channels' rows were ignored? If only `main` is registered, a file with
   `main` at 1000 and `annex` at 3000 earns 12000, not 3000. With no channels registered, a file of
   only `kvarh` rows is paid as if they were energy.
5. Should the repeated hour always need offsets? For an event of just the first 01:00 hour of
   2026-11-01 in New York, a file that has only the second is paid. A doubled 01:45 in the first
   isn't reported either, since it's taken for the second.

**Payments**

6. Should a facility be refused if it's already registered? The same `POST /facilities` sent twice
   makes two, and neither can be removed. The same files are accepted for both, so the event shows
   19000.
7. Should the operator be able to void a claim? None of these can be undone. And a claim for a
   15:00 to 15:15 event that was called by mistake earns 4000, shuts the facility out of the real
   event with 409, and stops the mistake from being withdrawn.
8. Should the baseline be the one that stood during the event? Raised to 9000 after the event and
   before the claim, it earns 21500.
9. Should the log have to show some curtailment? One period of no length earns the whole 9500.
10. Should a manager's totals say that they're only a share? With two claims of 9500, the operator
    sees 19000 and each manager sees 9500, in the same field. See NOTES.md's open question.

**Accounts**

11. Should the operator and the auditors be kept from managing? The operator gave their own facility
    a baseline of 10^12, and was credited 2,999,999,994,500 Wh. An auditor's own claim was accepted.
12. Should there be a way to shut out a stolen operator account? A second operator gets 403 for
    demoting the first, who can still call events.
13. Should names that look alike be refused? A stranger can join as `аnn`, with a Cyrillic `а`. If the
    operator pastes that name as a manager, the stranger gets the facility.

## 2027-01-07, at 46f9e17: two small bugs

Neither loses an accepted claim or changes a payment.

### Bugs
1. **A claim that's refused for lack of memory leaves its files on the disk.**
   - **Input.** Start the server with `STET_MEMORY=1G`. Call an event of 3,000 quarter-hours, and
     register 420 facilities with 12 import channels each. Send each one's good claim in turn, with a
     file for each channel and a log.
   - **Right answer.** data/blobs has only the accepted claims' files. NOTES.md's rule 5 says that a
     refused claim leaves nothing behind.
   - **What it did.** 360 claims got 201. The other 60 got 507, saying that "nothing was saved", and
     weren't counted. But all 780 of their files, 45 MB, were still in data/blobs five minutes later.
     They went at the next restart. Sending a claim again leaves another copy each time it's refused.
   - **It also happens with no claims stored.** With `STET_MEMORY=512M`, ten managers each sent four
     16 MB claims at once. As README.md warns, most got 500. In all four runs, that left part of a
     refused file behind.
2. **A rejection can list a channel that was removed during the upload.**
   - **Input.** A facility has the one channel `old`, and the event is 15:00 to 15:45. ann begins a
     claim whose `intervals.old` file lacks 15:30. Before it has all arrived, the operator replaces
     `old` with `new`, and also either withdraws the event or makes bo the manager.
   - **Right answer.** 409 `facility_changed`, which NOTES.md promises for a change of channels "even
     if the claim would have been rejected". The 404 that a good claim gets here would also make
     sense, if that line said so.
   - **What it did.** It answered 422, and told her to supply 15:30 for `old`. If only the channels
     change, she does get the 409.

### What I tried
All of it was against the built server, in places that the review above left out.
- **A failing disk.** In 18 runs, I made writes or syncs fail as on a full or broken disk, and then
  killed the server. No accepted claim was lost, and every refused one could be sent again. The two
  claims that got 503 for a failed sync in a later run still had files on the disk 15 s afterward.
- **Full memory.** At limits of 256 MiB and 1 GiB, the server still restarted, and served logins,
  totals, sheets and files. At 1 GiB, one manager's 200 unread sheets didn't hold up other callers.
- **A damaged store.** If its log is altered, emptied, deleted or cut short, the server won't start.
  But after a kill, a log that's cut in its last change loses that change, with a warning. A linked
  data folder works, and a second server on the same folder is refused.
- **Every zone.** 1,774 claims, one for each clock change of 1980, 1993, 2011 and 2024 in 598 zones,
  against Python's rules. Only Moldova's in 2024 differed, by an hour, and Python's copy of the rules
  is the older one (2025b against 2026f).
- **The repeated hour.** 9,000 claims without offsets or with some, whose rows were sorted, reversed,
  shuffled, split, repeated or missing. Two were paid from the wrong pass. Both had a gap in their
  rows, and the one that I looked at lists the hour just once, as README.md's Limits describe.
- **Transfers.** Downloads that take 400 s, a slow upload, ranges, `HEAD`, chunked and encoded forms,
  idempotency keys, hanging up during an upload or its save, and both sides of the form's size limits.
- **Callers.** A change of time zone during an upload, paging while claims arrive, odd members' names
  and JSON, an operator demoting themselves, and `OPERATOR_NAME` set to a stranger's name.

I didn't try a clock that jumps, restoring a backup, or a build with new time zone rules.

### For the owner to decide
These go on from the list above, with the same event, baseline and readings.

**Files that are accepted with no warning**

14. Should a file be refused if its `channel` column names another of the facility's channels? With
    `main` at 5000 and `solar` (export) at 100, the two files sent in each other's fields earn 15000,
    not 300, though every row says whose it is.
15. Should an `end` or a `unit` column be checked? Rows of 300 Wh whose `end` is five minutes after
    their `start` are paid as whole quarter-hours, and earn 14100. With 1, 4 and 1 under `wh`, and
    `kWh` under `unit`, a file earns 14994, not 9000.
16. Should an offset that the facility's clock never has be refused? A meter that writes its times as
    ranges has `2026-07-14 09:30-09:45`, which is read as 09:30 at UTC-09:45. So an event from 15:15
    to 15:30 is paid from that morning's row. The usual event is rejected, but for missing readings.
17. Should a log's cell be allowed to hold a line break? If two rows in succession end with a ditto
    mark (`"`) as their note, the second is read as part of the first's note. So a claim is accepted
    though that row runs from 14:00 to 18:45.

**Running out of room**

18. Should old claims be moved out of memory? They all stay there, and none can be removed. So 1 GiB
    is full after about 360 of the largest, and then more of them get 507 until it's given more
    memory. README.md gives only the memory that an upload takes.
19. Should the operator be able to raise a facility's limit of 100,000 files? After 200 claims of 500
    files, its next ones get 507, with just `too_many_files` as the message. No route frees any.
