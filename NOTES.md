# Notes
## Open questions
None.

## Rules that must always hold
1. Each stock's shares are whole tons, none is negative, and they add up to the stock's limit.
2. A draft is adopted only if nobody calls it worse and somebody calls it better. Silence, or a late
   answer about an earlier draft, never counts as consent.
3. No delegation is shown another's answers, or anything else that another's program did, on its
   pipe or in its transcript.
4. However the talks end, they end with the last draft that everybody accepted. Ctrl-C, SIGTERM and
   SIGHUP never lose it, even if they're repeated.
5. No delegation's program can hang the mediator, or outlive it.
6. However much a program writes, its transcript stays bounded for each draft, and says how the
   program ended.
7. A sandboxed program never gets a variable of the operator's beyond those that README.md lists.
8. A script that the sandbox can't start never leaves a result.
9. Every table that's proposed, printed or saved keeps every term.
10. No term moves a ton from the opening table without everybody's consent. The tons that are left
    over from carrying over are nobody's until that table is made.
11. A carried-over share is less than a ton from its exact proportion, so under an unchanged limit
    it's exactly the saved tons.
12. A mediator never changes the records of other talks.
13. With programs that answer consistently, the talks never run out of swaps to try while a gift of
    a ton that the terms allow would be adopted.

README.md says where rules 3 to 5 stop, under "Limits", and where rule 8 does, under "The sandbox".

## Other rules
### Votes
- A vote closes once everybody has answered, or at the timeout. An objection doesn't close it early.
  The first draft's timeout includes the time that a program takes to start.
- A delegation's first answer stands, except that it can still say worse until the vote closes.
- A reply needs its newline. A line of over 4 KiB, counting the newline, is dropped.
- A reply about a draft that hasn't been proposed yet is ignored, and isn't kept for later.
- A swap that meets with silence is proposed once more, under a new number.
- A swap is first doubled once the same traders have adopted eight of the same stocks.

### Starting and ending
- With `--sandbox`, each program is first started on trial in its sandbox, with no arguments or
  pipes, and killed at once. A binary that can't start is refused, as a script is. So may be a
  program named `exe` that exits at once with code 101 or 126, since a failed start looks the same.
- A signal that comes before the programs begin to start ends the mediator at once, with no records.
  After that, they're all started first.
- A program that exits, closes its input or leaves 16 MiB of it unread ends the talks, once the open
  vote has closed. An answer that it gave before then counts. A closed input is noticed only after a
  draft has failed to reach it, so one more draft may follow that one.
- At the end a program has a second to exit, and another after SIGTERM. Then it's killed, along with
  every process that it started. One whose input pipe is still full gets only the first second.
- Only the operator is told why the talks ended.

### Records
- Before the talks, a folder is refused if it has an agreement.json or anything in transcripts/, if
  another mediator is using it, if it can't be written to, or if its transcripts/ is a link that
  leads out of it. After them, only an agreement.json, or a .txt file in transcripts/, counts as
  other records.
- Only the operator's user can read the transcripts.
- A note's size is that of its wording in the transcript, without the indent and the newline. The
  note on how the program ended counts too. Once notes are cut, one of over 4 KiB is never kept.

### The treaty file
- A treaty needs a stock and two delegations. Names have to differ by more than case. A delegation's
  name is a file name, so it has no slash, no leading dot and at most 200 bytes.
- In an even opening, the first delegations that the stock is open to each get one of the tons left
  over. A delegation that an `opening` leaves out starts with none of that stock.
- A term's names have to match the treaty's exactly, in case too. A null bound or `stocks` counts as
  left out, as a null `opening` does.
- A bound in tons is a JSON number with only digits. A percentage has a digit on each side of any
  point, and no sign or space. A ceiling may be more than its stocks' limits.
- A floor is compared with its ceiling in tons, after rounding. So "50%" to "50%" of 101 t is refused.
- Of several terms that are wrongly written, the error names only the first. Broken JSON, such as a
  repeated key, is reported for the whole file and not under a term's number.
- A stock of 0 t may be closed to everybody.
- If a term closes a stock to a delegation that has a ton of it, by an `opening` or carried over and
  rounded down, that's reported as a broken opening table.

### Carrying over
- An earlier agreement has to have `draft`, a whole number or null, and `shares`, and nothing else.
  A negative or fractional share is refused even in a stock that isn't carried over.
- A carried-over stock's own `opening` needn't add up or name delegations, but still has to be
  written in whole tons that aren't negative.
- A stranger who has 0 t of a carried-over stock is ignored. One who has more is refused even if the
  new limit is 0 t. Of several, the error names only the first.
- When carried-over shares have equal fractions, a ton that's left over goes to the delegation
  that's first in the treaty, unless a term needs it elsewhere. The order in the earlier agreement
  never matters.
- If no placing of the leftover tons keeps every term, the error gives the terms that the usual
  rounding breaks.
