#!/bin/sh
# Tests the built program, $PROGRAM, with real files and processes. It runs in an empty folder.
set -eu

cat > key.json <<'END'
{"assignment": "hw", "due": "2999-01-01T00:00:00Z", "problems": [{"name": "1", "parts": [
  {"name": "a", "marks": 2, "answer": "12"},
  {"name": "b", "marks": 3, "answer": "36", "follow_through": {"uses": ["a"], "formula": "3*a"}}
]}]}
END

# submit STUDENT A B
submit() { echo "{\"1\": {\"a\": \"$2\", \"b\": \"$3\"}}" | "$PROGRAM" submit "$1" hw -; }

"$PROGRAM" publish key.json
submit ann 10 30 | grep 'on time'
