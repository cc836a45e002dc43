# Reviews

## 2027-01-07, at 0015925: no bug found

### What I tried
All of it was against the built server.
- **Settling.** 1,272 claims around the clock changes of 20 zones, with and without channels and
  offsets. Every sheet's times and figures matched a separate model.
- **An event's totals and list.** They matched those sheets for three managers, an auditor and the
  operator, at several page sizes, after 300 facility edits and after a crash. They also counted
  claims that the previous build had saved, going back and forth between the two builds.
- **Odd input.** Times, amounts, line endings, encodings, file names, cursors, a form that's cut
  short, and a file that holds pieces of a form.
- **Callers.** A stranger, a repeat, four claims at once, a withdrawal racing a claim, and a logout or
  a facility's change during an upload.
- **Storage.** Eight stops and kills while busy lost none of 8,293 accepted claims. A kept file that's
  cut short, altered or deleted gets 503, and is never sent wrong.
- **Size.** 16 MiB of the worst rows took under 0.4 s. The lists and sheets held up with 210
  claims of 12 channels by 3,000 quarter-hours, and 200 of 500 files. For a manager of 20,000
  facilities, 200 events take 1.4 s to list.

I didn't try a full disk, or new time zone rules.

### For the owner to decide
Each follows the rules as they're written, but could hurt someone. Unless it says otherwise, the event
is 15:00 to 15:45, the baseline is 5000, and the readings are 1000, 4000 and 500, which earn 9500.

**Files that are accepted and overpaid, with no warning**
1. Should a second header in a file be refused? Two exports joined into one `intervals` file have
   `channel,start,wh` with `main` at 1000, and then `channel,start,kwh` with `annex` at 3. The second
   header names no channel, so it's ignored, and 3 kWh is read as 3 Wh. It earns 11991, not 3000.
2. Should one file be refused for two channels? The same file as `intervals.main` and as
   `intervals.solar` (export) cancels itself out, and earns the whole baseline of 15000.
3. Should a file's last line need its line ending? One that's cut short in its last amount, so that
   500 becomes 50, earns 9950.
4. Should a reply say which channels' rows were ignored? If only `main` is registered, a file with
   `main` at 1000 and `annex` at 3000 earns 12000, not 3000. With no channels registered, a file of
   only `kvarh` rows is paid as if they were energy.
5. Should the repeated hour always need offsets? For an event of just the first 01:00 hour of
   2026-11-01 in New York, a file that has only the second is paid. A doubled 01:45 in the first
   isn't reported either, since it's taken for the second.

**Payments**

6. Should a facility be refused if it's already registered? The same `POST /facilities` sent twice
   makes two, and neither can be removed. The same files are accepted for both, so the event shows
   19000.
7. Should the operator be able to void a claim? None of these can be undone. And a claim for a
   15:00 to 15:15 event that was called by mistake earns 4000, shuts the facility out of the real
   event with 409, and stops the mistake from being withdrawn.
8. Should the baseline be the one that stood during the event? Raised to 9000 after the event and
   before the claim, it earns 21500.
9. Should the log have to show some curtailment? One period of no length earns the whole 9500.
10. Should a manager's totals say that they're only a share? With two claims of 9500, the operator
    sees 19000 and each manager sees 9500, in the same field. See NOTES.md's open question.

**Accounts**

11. Should the operator and the auditors be kept from managing? The operator gave their own facility
    a baseline of 10^12, and was credited 2,999,999,994,500 Wh. An auditor's own claim was accepted.
12. Should there be a way to shut out a stolen operator account? A second operator gets 403 for
    demoting the first, who can still call events.
13. Should names that look alike be refused? A stranger can join as `аnn`, with a Cyrillic `а`. If the
    operator pastes that name as a manager, the stranger gets the facility.
