# Reviews
## 2027-01-07, of commit 0fe7ff3
Two bugs, both of which lose records, and both in unusual conditions. No wrong share, wrong adoption
or leak between delegations was found.

### Bug 1: a mediator whose folder was replaced overwrites another's finished records
Start slow talks, clear their folder away while they run, and hold other talks under the same name:

    echo '{"stocks": [{"name": "cod", "limit": 10}], "delegations": [
      {"name": "Norway", "command": ["sleep", "9"]},
      {"name": "Iceland", "command": ["sleep", "9"]}]}' > tmp/slow.json
    tmp/main tmp/slow.json tmp/out --timeout 1s &
    sleep 1; rm -r tmp/out
    tmp/main example/treaty.json tmp/out
    wait

**Right:** tmp/out keeps the example's records, of draft 530. NOTES.md says that a folder with the
records of earlier talks is refused. The slow mediator should save in the folder that it reserved,
or say that it can't and exit with 3, as it does when the folder is just gone.

**Seen:** the example's talks save their records. Then the slow mediator replaces agreement.json
with its own (`"draft": null`, 5 t each), and Norway's and Iceland's transcripts too. Faroes.txt is
still the example's, so the folder mixes two talks. There's no warning, and a later `--from` would
read the wrong agreement. Renaming the folder with `mv` in place of `rm -r` does the same.

### Bug 2: a signal is ignored while the search is busy, and SIGTERM or SIGHUP then loses the records
Take 27 delegations and 320 stocks of 100,000 t. Give each stock a term with `"at_most": 0` that
closes it to all but one delegation, stock i being open to delegation i mod 27. Use any programs
that wait for their input. Send the mediator a signal after 2 s.

**Right:** the talks end within seconds, and the opening table and the transcripts are saved.
README.md says that the records are saved "after Ctrl-C, SIGTERM or SIGHUP".

**Seen:** after SIGTERM or SIGHUP it runs for another 60 s, says "stopped: the grace period after a
signal ran out", and dies with no table printed and nothing saved. After Ctrl-C it runs for another
105 s, and then saves. All that time goes on finding that there's no swap to propose.

It happens in the middle of talks too. With 700 such stocks, one of them open to two delegations,
SIGTERM after the second draft lost the records of both drafts. Smaller treaties only delay the
exit: by 50 s with 250 stocks, and by 26 s with 40 delegations, 40 stocks and every share pinned.

### Known gaps, for the owner to decide
README.md or NOTES.md names each of these. They were tried, and could hurt a user.
- **Rounding can refuse a second season.** 100 t and 900 t of cod, carried over to a limit of 1,004 t
  under a floor of "10%", exit with 2. This is the open question in NOTES.md.
- **A stock that's spelled differently isn't carried over, and nothing says so.** If FILE has 600 t
  and 300 t of "Cod", the treaty's 1,200 t of "cod" open as 600 t each. The ticket asks for exact
  names, but a warning would help.
- **Tight terms can hide a deal, or make it crawl.** A and B hold four stocks as 29,964/0,
  24,963/58,205, 71,652/0 and 40,660/16,756, and value a ton at 25, 7, 7, 18 and at 1, 9, 20, 13.
  Both gain if A gives some of the second and third for the fourth. With A's sum of all but the
  third pinned at 95,587 t, no draft is adopted. With a ton of room on each side, 10,000 drafts move
  only a fifth of B's fourth stock. The exit code is 0 both times.
- **Privacy is off by default.** Without `--sandbox`, a program read a private file that wasn't its
  own. With it, `"files": ["."]` opens everything in the treaty's folder to that program, with no
  warning that other delegations' files may be there.
- **SIGQUIT (Ctrl-\\) and SIGKILL lose the records,** with every draft that was adopted.

### What else was tried, and held
- 4,000 random treaties with 2 to 4 delegations, up to 5 terms and limits up to 2^63 - 1. None
  panicked, broke a sum or a term, or left anybody worse off. Three reached `--max-drafts`. In the
  rest, a brute-force search found no simple two-way swap that was left undone.
- 600 random carry-overs against exact arithmetic, with ties, zeros and the largest numbers. FILE
  cut short, doubled, linked, piped in, deeply nested, or with repeated keys, fractions or bad UTF-8.
- Odd names and commands, 400 delegations, and up to 30 delegations by 30 stocks or 27 by 100.
- Replies that are split, late, early, on standard error, unfinished, or right at the 4 KiB limit.
  Floods, closed pipes, a second mediator in the same folder, and a folder that's removed.
- Repeated and mixed signals, `nohup`, `timeout` and a closed terminal.
- In the sandbox: reading, truncating or changing the mode of another's file, /proc, sockets, shared
  memory, signals, and changing another process's limits or priority.

### What's called proved
In a scratch copy, three slips at once left all 166 claims proved: printing the opening table in
place of the result, dropping every "worse" line between reading and hearing it, and letting a
sandboxed program read everything. The committed program has none of these slips. README.md now says
that those parts are only tested.
