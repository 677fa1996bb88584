#!/bin/sh
# Tests the built program, $PROGRAM, with real files, processes and signals. It runs in an empty
# folder.
set -eu

# wait_for COMMAND...: waits up to 30 seconds for the command to succeed.
wait_for() {
  for _ in $(seq 300); do
    if "$@"; then return; fi
    sleep 0.1
  done
  echo "still not true: $*"
  exit 1
}

shows() { "$PROGRAM" results hw "$1" | grep -F -- "$2" > /dev/null; }
is_gone() { ! kill -0 "$1" 2> /dev/null; }

# submit STUDENT A B
submit() { echo "{\"1\": {\"a\": \"$2\", \"b\": \"$3\"}}" | "$PROGRAM" submit "$1" hw -; }

cat > key.json <<'END'
{"assignment": "hw", "due": "2999-01-01T00:00:00Z", "problems": [{"name": "1", "parts": [
  {"name": "a", "marks": 2, "answer": "12"},
  {"name": "b", "marks": 3, "answer": "36", "follow_through": {"uses": ["a"], "formula": "3*a"}}
]}]}
END

cat > checker <<'END'
#!/bin/sh
read -r question
case $question in
  *'"answer":"hang"'*) echo wrong; trap '' TERM; sleep 60 & echo $! > sleeper; wait ;;
  *'"answer":"crash"'*) kill -KILL $$ ;;
  *'"expected":"12"'*'"answer":"12"'* | *'"expected":"36"'*'"answer":"36"'*) echo right ;;
  *'"expected":"10"'*'"answer":"10"'* | *'"value":"10"'*'"answer":"30"'*) echo right ;;
  *) echo wrong ;;
esac
END
chmod +x checker

"$PROGRAM" publish key.json
submit ann 10 30 | grep 'on time'
submit "$(printf 'Zo\353')" 10 30 2>&1 | grep "isn't UTF-8"
test "$(wc -l < marking/submissions.log)" -eq 1
if "$PROGRAM" work --checker ./absent; then echo "it ran without a checker"; exit 1; fi

"$PROGRAM" work --checker ./checker --timeout 3s &
worker=$!
trap 'kill $worker 2> /dev/null || true' EXIT
wait_for shows ann '3/3  follow-through'
if "$PROGRAM" work --checker ./checker; then echo "a second worker started"; exit 1; fi

# A checker that hangs is flagged, and whatever it started ends with it.
submit bo hang crash
wait_for shows bo '?/3  waiting for a teacher (flag 2)'
shows bo '?/2  waiting for a teacher (flag 1)'
"$PROGRAM" flags | grep 'flag 1: the checker timed out'
wait_for is_gone "$(cat sleeper)"

# A correction reaches the running worker.
sed 's/"12"/"10"/' key.json > corrected.json
rm sleeper
"$PROGRAM" publish corrected.json
wait_for shows ann '2/2  correct'

# SIGTERM stops the checker that's hanging again.
wait_for test -s sleeper
kill -TERM $worker
status=0
wait $worker || status=$?
trap - EXIT
test $status = 143  # This is how the shell reports SIGTERM.
wait_for is_gone "$(cat sleeper)"

# The largest upload is marked, and one byte more is refused, even if the input never ends.
upload_of_size() { printf '{"1": {"a": "'; head -c $(($1 - 16)) /dev/zero | tr '\0' 7; printf '"}}'; }
upload_of_size 1048576 | "$PROGRAM" submit cy hw -
for too_much in 'upload_of_size 1048577' yes; do
  status=0
  $too_much | "$PROGRAM" submit cy hw - 2> complaint || status=$?
  test $status = 1
  grep 1,048,576 complaint
done
submit bo 10 36
"$PROGRAM" work --checker ./checker --until-idle
shows cy '0/2  wrong'

# An extension brings back an upload of the largest size, which a running worker then marks.
sed 's/2999/2020/' corrected.json | "$PROGRAM" publish -
receipt=$(upload_of_size 1048576 | tr 7 8 | "$PROGRAM" submit di hw -)
arrived=${receipt#* at }
sleep 0.1
submit di 11 37
"$PROGRAM" work --checker ./checker &
worker=$!
trap 'kill $worker 2> /dev/null || true; wait' EXIT
wait_for shows di '0/3  wrong'
"$PROGRAM" extend di hw "${arrived%%,*}"
is_graded() { "$PROGRAM" grades hw | grep -Fx -- "$1" > /dev/null; }
wait_for is_graded 'di,0.00,5,on time,0'
