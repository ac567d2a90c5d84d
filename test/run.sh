#!/bin/sh
# Runs the built mediator, $PROGRAM, with real programs on real pipes.
set -eu

mkdir talks
cat > talks/agreeable <<'END'
#!/bin/sh
draft=0
while read -r _; do draft=$((draft + 1)); echo "$draft better"; done
END
chmod +x talks/agreeable
cat > talks/treaty.json <<'END'
{"stocks": [{"name": "cod", "limit": 10}],
 "delegations": [{"name": "A", "command": ["./agreeable"]}, {"name": "B", "command": ["./agreeable"]}]}
END

# A program is found relative to the treaty file.
"$PROGRAM" talks/treaty.json records --max-drafts 3 > printed
grep -q 'The agreement is draft 3,' printed
