#!/bin/sh
# The evening that homework is due: many students hand in and resubmit at once, while the worker
# runs and is killed, and then the key is corrected. Set STUDENTS for a larger class.
set -eu
students=${STUDENTS:-200}

# key ANSWER: ten problems, in each of which a is ANSWER and b is twice that.
key() {
  for problem in $(seq 10); do
    printf '{"name": "%s", "parts": [{"name": "a", "marks": 1, "answer": "%s"}, ' "$problem" "$1"
    printf '{"name": "b", "marks": 2, "answer": "%s", ' $(($1 * 2))
    printf '"follow_through": {"uses": ["a"], "formula": "2*a"}}]}\n'
  done | paste -sd, | sed 's/.*/{"assignment": "hw", "due": "2999-01-01T00:00:00Z", "problems": [&]}/'
}

# answers SLIP: the first problem follows through from SLIP, and the others from 7.
answers() {
  printf '{"1": {"a": "%s", "b": "%s"}' "$1" $(($1 * 2))
  for problem in 2 3 4 5 6 7 8 9 10; do printf ', "%s": {"a": "7", "b": "14"}' $problem; done
  echo '}'
}

cat > checker <<'END'
#!/bin/sh
IFS='"' read -r _ _ _ expected _ _ _ _ _ answer _ _ _ value _ _ _ continued _
if [ "$expected" = '2*a' ]; then expected=$((2 * value)) answer=$continued; fi
if [ "$expected" = "$answer" ]; then echo right; else echo wrong; fi
END
chmod +x checker

expect_everyone() { test "$("$PROGRAM" results hw | grep -c "on time: $1\$")" = "$students"; }

key 7 | "$PROGRAM" publish -
"$PROGRAM" work --checker ./checker --pool 8 &
worker=$!
trap 'kill $worker 2> /dev/null || true' EXIT

uploads=
for first in $(seq 8); do
  for student in $(seq "$first" 8 "$students"); do
    answers $((student + 100000)) | "$PROGRAM" submit "s$student" hw -
    answers $((student + 100)) | "$PROGRAM" submit "s$student" hw -
  done > /dev/null &
  uploads="$uploads $!"
done
for upload in $uploads; do wait "$upload"; done

kill -KILL $worker
wait $worker || true
trap - EXIT
"$PROGRAM" work --checker ./checker --pool 8 --until-idle
expect_everyone 29/30

key 8 | "$PROGRAM" publish -
"$PROGRAM" work --checker ./checker --pool 8 --until-idle
expect_everyone 20/30

# Half of the roster has handed in nothing.
seq $((students * 2)) | sed 's/^/s/' | "$PROGRAM" grades hw --roster - > grades.csv
test "$(grep -c ',20.00,30,on time,0$' grades.csv)" = "$students"
test "$(grep -c ',,30,missing,$' grades.csv)" = "$students"

# Everyone's first slip is among 100,000 that are listed, and earns its mark with no worker running.
{
  printf '{"assignment": "hw", "due": "2999-01-01T00:00:00Z", "problems": [{"name": "1", "parts": ['
  printf '{"partial_credit": {%s},' "$(seq 101 100100 | sed 's/.*/"&": 1/' | paste -sd,)"
  key 8 | cut -d'{' -f4-
} | "$PROGRAM" publish -
expect_everyone 21/30
