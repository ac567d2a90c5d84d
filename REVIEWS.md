# Reviews
## 2027-01-07, of commit 0fe7ff3
Two bugs, both of which lose records, and both in unusual conditions. No wrong share, wrong adoption
or leak between delegations was found.

### Bug 1: a mediator whose folder was replaced overwrites another's finished records
Start slow talks, clear their folder away while they run, and hold other talks under the same name:

    echo '{"stocks": [{"name": "cod", "limit": 10}], "delegations": [
      {"name": "Norway", "command": ["sleep", "9"]},
      {"name": "Iceland", "command": ["sleep", "9"]}]}' > tmp/slow.json
    tmp/main tmp/slow.json tmp/out --timeout 1s &
    sleep 1; rm -r tmp/out
    tmp/main example/treaty.json tmp/out
    wait

**Right:** tmp/out keeps the example's records, of draft 530. NOTES.md says that a folder with the
records of earlier talks is refused. The slow mediator should save in the folder that it reserved,
or say that it can't and exit with 3, as it does when the folder is just gone.

**Seen:** the example's talks save their records. Then the slow mediator replaces agreement.json
with its own (`"draft": null`, 5 t each), and Norway's and Iceland's transcripts too. Faroes.txt is
still the example's, so the folder mixes two talks. There's no warning, and a later `--from` would
read the wrong agreement. Renaming the folder with `mv` in place of `rm -r` does the same.

### Bug 2: a signal is ignored while the search is busy, and SIGTERM or SIGHUP then loses the records
Take 27 delegations and 320 stocks of 100,000 t. Give each stock a term with `"at_most": 0` that
closes it to all but one delegation, stock i being open to delegation i mod 27. Use any programs
that wait for their input. Send the mediator a signal after 2 s.

**Right:** the talks end within seconds, and the opening table and the transcripts are saved.
README.md says that the records are saved "after Ctrl-C, SIGTERM or SIGHUP".

**Seen:** after SIGTERM or SIGHUP it runs for another 60 s, says "stopped: the grace period after a
signal ran out", and dies with no table printed and nothing saved. After Ctrl-C it runs for another
105 s, and then saves. All that time goes on finding that there's no swap to propose.

It happens in the middle of talks too. With 700 such stocks, one of them open to two delegations,
SIGTERM after the second draft lost the records of both drafts. Smaller treaties only delay the
exit: by 50 s with 250 stocks, and by 26 s with 40 delegations, 40 stocks and every share pinned.

### Known gaps, for the owner to decide
README.md or NOTES.md names each of these. They were tried, and could hurt a user.
- **Rounding can refuse a second season.** 100 t and 900 t of cod, carried over to a limit of 1,004 t
  under a floor of "10%", exit with 2. This is the open question in NOTES.md.
- **A stock that's spelled differently isn't carried over, and nothing says so.** If FILE has 600 t
  and 300 t of "Cod", the treaty's 1,200 t of "cod" open as 600 t each. The ticket asks for exact
  names, but a warning would help.
- **Tight terms can hide a deal, or make it crawl.** A and B hold four stocks as 29,964/0,
  24,963/58,205, 71,652/0 and 40,660/16,756, and value a ton at 25, 7, 7, 18 and at 1, 9, 20, 13.
  Both gain if A gives some of the second and third for the fourth. With A's sum of all but the
  third pinned at 95,587 t, no draft is adopted. With a ton of room on each side, 10,000 drafts move
  only a fifth of B's fourth stock. The exit code is 0 both times.
- **Privacy is off by default.** Without `--sandbox`, a program read a private file that wasn't its
  own. With it, `"files": ["."]` opens everything in the treaty's folder to that program, with no
  warning that other delegations' files may be there.
- **SIGQUIT (Ctrl-\\) and SIGKILL lose the records,** with every draft that was adopted.

### What else was tried, and held
- 4,000 random treaties with 2 to 4 delegations, up to 5 terms and limits up to 2^63 - 1. None
  panicked, broke a sum or a term, or left anybody worse off. Three reached `--max-drafts`. In the
  rest, a brute-force search found no simple two-way swap that was left undone.
- 600 random carry-overs against exact arithmetic, with ties, zeros and the largest numbers. FILE
  cut short, doubled, linked, piped in, deeply nested, or with repeated keys, fractions or bad UTF-8.
- Odd names and commands, 400 delegations, and up to 30 delegations by 30 stocks or 27 by 100.
- Replies that are split, late, early, on standard error, unfinished, or right at the 4 KiB limit.
  Floods, closed pipes, a second mediator in the same folder, and a folder that's removed.
- Repeated and mixed signals, `nohup`, `timeout` and a closed terminal.
- In the sandbox: reading, truncating or changing the mode of another's file, /proc, sockets, shared
  memory, signals, and changing another process's limits or priority.

### What's called proved
In a scratch copy, three slips at once left all 166 claims proved: printing the opening table in
place of the result, dropping every "worse" line between reading and hearing it, and letting a
sandboxed program read everything. The committed program has none of these slips. README.md now says
that those parts are only tested.

## 2027-01-07, second review, of commit 67a9259
The first review's bugs are still open, since no code has changed. This one looked at other kinds of
priorities, at real languages in the sandbox, and at how the mediator is started. It found three
more bugs. None breaks a sum, a term or the rule for adopting a draft.

Bugs 3 and 4 use this treaty, with a copy of example/delegate.py beside it:

    {"stocks": [STOCKS], "delegations": [
      {"name": "A", "command": ["./delegate.py", "a.json"]},
      {"name": "B", "command": ["./delegate.py", "b.json"]}]}

### Bug 3: a gift that everybody would call better is never proposed
A holds cod that it wants to be rid of, and wants herring even less. There are no terms.

    STOCKS  {"name": "cod", "limit": 1000, "opening": {"A": 1000}},
            {"name": "herring", "limit": 1000, "opening": {"B": 1000}}
    a.json  {"cod": {"value": -1, "most": 1000}, "herring": {"value": -5, "most": 1000}}
    b.json  {"cod": {"value": 10, "most": 1000}, "herring": {"value": 10, "most": 1000}}

**Right:** A gives B its cod. Asked directly, both programs call that better, and README.md says that
gifts are tried. With herring left out of the treaty, it's adopted as draft 1.

**Seen:** "there are no more swaps to try" after 16 drafts, nothing adopted, and exit code 0, with
each of seeds 1 to 8. In seed 1's transcript, no draft is a gift of cod, of any size.

### Bug 4: with no terms, a deal crawls 3 t at a time until the drafts run out
Each delegation pays a fee of 2 for each ton that it can't catch. So in delegate.py's `score`, add
`- 2 * max(0, table[stock][me] - want["most"])` to each stock's value.

    STOCKS  {"name": "cod", "limit": 160000}, {"name": "herring", "limit": 230000}
    a.json  {"cod": {"value": 16, "most": 70000}, "herring": {"value": 2, "most": 100}}
    b.json  {"cod": {"value": 5, "most": 150000}, "herring": {"value": 16, "most": 200000}}

**Right:** A ends with 70,000 t of cod and B with 90,000 t, in a few hundred drafts. Going on with
`--from` gets there in 155. README.md warns of a crawl only where a term leaves a few tons of room.

**Seen:** it stops at the limit of 10,000 drafts, with exit code 0. The last 6,310 are all "A gives B
3 t of cod", and all are adopted. B has 29,847 t, and both would still gain by moving 60,153 t more.
Seeds 2 to 4 do much the same. With no limit it takes 30,122 drafts, which is over 8 hours if a
program takes a second to answer. Of 200 random treaties with such a fee, 5 reached the limit.

### Bug 5: README.md's way to set a variable keeps a sandboxed program from running
README.md says to "start its command with `env NAME=VALUE`". In example/treaty.json, make Norway's
command `["env", "MODE=fast", "./delegate.py", "norway.json"]`, and run it with `--sandbox`.

**Right:** the example's usual result, draft 530, as without `--sandbox`. Or else a refusal with exit
code 2: by rule 9 in NOTES.md, a script that the sandbox can't start never leaves a result.

**Seen:** "the program of Norway exited with code 126", exit code 1, and the opening table is saved
as the result. Only Norway's transcript has the reason, "Permission denied". It works once
delegate.py is added to `files`, which README.md doesn't say. It does say that `env` with a missing
command counts as quitting, but this command isn't missing.

### More gaps, for the owner to decide
- **A program that calls small changes "same" can lose most of its quota.** In the example, let the
  Faroes say same when their score changes by 0.1% or less. They open with 10,000, 80,000 and
  50,000 t, and end with 0, 0 and 19,993 t, a quarter of their score, with exit code 0. Seeds 2 to 5
  do much the same. Every one of the 2,223 adoptions follows SPEC.md, so this isn't listed as a bug.
  But README.md says "The result is no worse for anybody by their own answers", and their program
  calls the result worse than the opening table. Nothing warns a delegation that "same" has to be
  exact, and nobody is asked about the result as a whole.
- **A bystander can work out another's answers and prices.** In the example, the Faroes' transcript
  shows Iceland being offered ever more cod for its mackerel in drafts 2 to 6, until one is adopted.
  So Iceland said worse four times, and values a ton of mackerel at 0.23 to 0.32 t of cod. Both are
  true. README.md's "Limits" allows inference, but its example is only of a partner in the swap.
- **The default of 10,000 drafts is too few for middling talks.** With the example's kind of
  priorities, all 8 random treaties of 6 to 50 delegations and 3 to 12 stocks reached it. In those of
  8 or more, a two-way swap was left that would raise a score by 1% to 20%. Standard error says that
  the limit was reached, but the exit code is 0, and the records don't say so.
- **A program can take any amount of memory, even in the sandbox,** where one took 2 GiB. If the
  mediator were then killed for lack of memory, the records would be lost. That wasn't tried.
- **Without `--sandbox`, a program's processes can outlive the mediator.** One ran `kill -9 $PPID`,
  and its two children were still running after the talks.

### What else was tried, and held
- 1,188 random treaties of 2 to 4 delegations, with linear, capped or diminishing values, and stocks
  from 10 t to 2,000,000 t. None reached the limit on drafts, and a search on a grid found no two-way
  swap left that was worth 0.3% of a score. Also 25 pairs whose prices differ by under 1%.
- OUT and the treaty's folder through links and `..`, or with newlines and bad UTF-8. Options in any
  order, and at their largest. README.md's second season opens with the table that it shows.
- Starting with closed standard streams, ignored or blocked signals, no variables, odd umasks, and
  low limits on open files and file size.
- Programs that signal their own group, leave it, go into the background, trace themselves, end their
  main thread, close their output, reply with CRLF, or answer beside a flood.
- Go, Rust, Perl, Bash and asyncio programs in the sandbox, and odd entries in `files`. A spy there
  got no inherited descriptor, and couldn't use file attributes, inotify, io_uring or pidfds. It
  could learn a file's size and where a link leads.
- Suspending the mediator during a vote. An answer that came in time still counts. So does one that
  came after the timeout but before it was resumed, which is still about the open draft.
