#!/bin/sh
# Runs the built mediator, $PROGRAM, against real programs that misbehave.
set -eu

fail() { echo "$*"; exit 1; }
expect_text() { grep -qF -- "$2" "$1" || fail "expected '$2' in $1, but got: $(tail -n 20 "$1")"; }

# Programs are found relative to the treaty file, and run in its folder.
mkdir talks
cat > talks/agreeable <<'END'
#!/bin/sh
draft=0
while read -r _; do draft=$((draft + 1)); echo "$draft better"; done
END
chmod +x talks/agreeable

# Seats the agreeable program as A, and this shell script as B.
seat() {
  rm -rf out talks/pid
  printf '%s\n' "$1" > talks/b.sh
  cat > talks/treaty.json <<'END'
{"stocks": [{"name": "cod", "limit": 10}],
 "delegations": [{"name": "A", "command": ["./agreeable"]}, {"name": "B", "command": ["sh", "b.sh"]}]}
END
}

# Takes the exit code to expect, and then the mediator's options.
mediate() {
  expected=$1
  shift
  code=0
  timeout 30 "$PROGRAM" talks/treaty.json out "$@" > printed 2> errors || code=$?
  [ "$code" = "$expected" ] || fail "expected exit code $expected, but got $code: $(cat errors)"
}

# Waits up to ten seconds for a condition.
eventually() {
  for _ in $(seq 100); do
    if eval "$1"; then return; fi
    sleep 0.1
  done
  fail "never true: $1"
}

has_ended() { ! kill -0 "$(cat talks/pid)" 2> /dev/null; }

seat 'exec ./agreeable'
mediate 0 --max-drafts 3
expect_text printed 'The agreement is draft 3,'

# Programs that accept everything are stopped by the default limit.
seat 'exec ./agreeable'
mediate 0
expect_text printed 'The agreement is draft 10000,'

# A crash ends the talks without waiting for the timeout.
seat 'read -r _; echo 1 same; read -r _; echo oops >&2; kill -KILL $$'
mediate 1 --timeout 1h
expect_text printed 'The agreement is draft 1,'
expect_text errors 'the program of B was killed by signal 9'
expect_text out/transcripts/B.txt 'logged "oops"'

# A flood of stale consent, of errors or of bytes with no newline changes nothing, and isn't kept.
for flood in 'yes 0 better' 'yes >&2' 'cat /dev/zero'; do
  seat "$flood"
  mediate 1 --timeout 200ms --patience 2
  expect_text printed 'No draft was adopted.'
  [ "$(wc -c < out/transcripts/B.txt)" -lt 30000 ] || fail "$flood filled the transcript"
  expect_text out/transcripts/B.txt 'Your program had to be stopped.'
done

# A program that ignores SIGTERM is killed, and so is a process that left its session.
seat 'trap "" TERM; setsid sleep 60 & echo $! > pid; read -r _; echo 1 worse; sleep 60'
mediate 0 --max-drafts 1
has_ended || fail 'a process outlived the mediator'

# A program that stops itself can't hold up the mediator, or outlive it.
seat 'echo $$ > pid; read -r _; kill -STOP $$'
mediate 1 --timeout 1s --patience 1
expect_text errors 'the program of B left 1 draft in a row unanswered'
has_ended || fail 'a stopped program outlived the mediator'

# Nor can a process that keeps the pipes of a program that has exited.
seat 'read -r _; setsid sleep 60 & echo $! > pid; exit 3'
mediate 1 --timeout 1h
expect_text errors 'the program of B exited with code 3'
has_ended || fail 'a process that kept the pipes outlived the mediator'

# A program that closes its input ends the talks. That's noticed as the draft after the one that it
# missed goes out, and the other delegation can't tell it from an objection to that draft.
seat 'read -r _; exec <&-; echo 1 better; exec sleep 60'
mediate 1 --timeout 3s
expect_text errors 'after 3 drafts: the program of B stopped reading its input'
expect_text printed 'The agreement is draft 1,'
mv out/transcripts/A.txt beside-deaf.txt
seat 'read -r _; echo 1 better; read -r _; read -r _; echo 3 worse; read -r _'
mediate 0 --timeout 3s --max-drafts 3
cmp beside-deaf.txt out/transcripts/A.txt || fail "A's transcript shows what B did"

# If one program can't be started, the one before it isn't left running.
seat ''
cat > talks/treaty.json <<'END'
{"stocks": [{"name": "cod", "limit": 10}],
 "delegations": [{"name": "A", "command": ["sleep", "60"]}, {"name": "B", "command": ["./nobody"]}]}
END
mediate 2
expect_text errors "can't start ./nobody for B"
eventually '! readlink /proc/[0-9]*/cwd 2> /dev/null | grep -qxF "$(pwd -P)/talks"'
