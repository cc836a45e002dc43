# Notes

## Open questions
- **Should meter channels be added together?** The spec says that files often come one per channel,
  and also that each quarter-hour has exactly one reading across all files. The second wins: two
  channels that both cover a quarter-hour are refused as doubled. A facility with several live
  channels has to upload their total.
- **Where does a baseline come from?** The spec doesn't say. The operator sets it, since a manager
  could raise their own payment. A claim uses the baseline that stands when it's accepted.
- **Which facilities may claim for an event?** Any that the operator has registered. There's no
  enrollment by event, and no deadline.
- **Can an accepted claim be corrected?** Not here. The auditors' record is final.

## Rules that must always hold
1. A claim is accepted only if, across all its files, each quarter-hour of the event has exactly one
   reading: 100 on a fall-back day, and 92 on a spring-forward day. Otherwise I'm told every one
   that's missing or doubled.
2. My reduction is the sum of the quarter-hours' differences from my baseline, in watt-hours, and
   none of them counts as negative.
3. A claim is accepted only if every curtailment period in its log lies within the event.
4. No facility is credited twice for the same quarter-hour.
5. An accepted claim's files and settlement sheet are never changed or lost, and a refused claim
   leaves nothing behind.
6. Only a facility's manager can claim for it. Only they, the operator and the auditors can see it
   and its claims, and only the operator can set its baseline or call an event.
