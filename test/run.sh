#!/bin/sh
# Runs the built program, $PROGRAM, in an empty folder.
set -eu

# Counts the paddies that a report says are owed nothing. It leaves out the last one to water, since
# the run's end may cut that turn short.
settled_accounts() {
  last=$(grep -o 'paddy [0-9]* waters' "$1" | tail -n 1 | cut -d ' ' -f 2)
  sed -n '/^Paddy/,/^$/p' "$1" | awk -v last="$last" '$1 != last && $6 == "0s"' | wc -l
}

# A week of heavy faults, and then a calm day in which every paddy has to get its turn.
"$PROGRAM" --paddies 9 --for 8d --faults-until 7d \
  --loss 30 --late 20 --repeat 20 --max-delay 5m --crash-every 2h > week
grep -q 'replaces the token' week
grep -q 'keeps drawing' week
sed -n '/random faults end/,$p' week > calm_day
for paddy in 1 2 3 4 5 6 7 8 9; do
  grep -q "paddy $paddy waters" calm_day || { echo "paddy $paddy never watered"; exit 1; }
done

# A long canal gets all the way around.
"$PROGRAM" --paddies 500 --turn 10s --for 2h > long
grep -q 'paddy 500 waters' long

# It does so after heavy faults too, when many controllers propose at once.
"$PROGRAM" --paddies 100 --turn 10s --for 3h --faults-until 2h \
  --loss 50 --late 30 --repeat 20 --crash-every 1h > long_faulty
grep -q 'replaces the token' long_faulty
watered=$(sed -n '/random faults end/,$p' long_faulty | grep -o 'paddy [0-9]* waters' | sort -u | wc -l)
[ "$watered" -eq 100 ]

# After a day of heavy faults, a long canal with uneven shares settles every account.
shares=$(for paddy in $(seq 100); do echo "--share $paddy=$((paddy + 1))s"; done)
"$PROGRAM" --paddies 100 $shares --make-up 30s --for 4d --faults-until 1d \
  --loss 50 --late 30 --repeat 20 --crash-every 1h --max-downtime 2m --cut 7@0s+1d > made_up
grep -q "as it's behind" made_up
grep -q "as it's ahead" made_up
[ "$(settled_accounts made_up)" -eq 99 ]

# With slow gates, a week of heavy faults leaves no account unsettled either, and each paddy's gate
# takes the whole time to close.
"$PROGRAM" --paddies 9 --shut-time 4m59s --make-up 10m --for 21d --faults-until 7d \
  --loss 30 --late 20 --repeat 20 --max-delay 5m --crash-every 2h --max-downtime 2m > slow_gates
grep -A 1 restarts slow_gates | grep -q 'gate is closing'
closed=$(tail -n 100 slow_gates | grep -o "4m59s  paddy [0-9]*'s gate is closing" | sort -u | wc -l)
[ "$closed" -eq 9 ]
[ "$(settled_accounts slow_gates)" -eq 8 ]

code=0
"$PROGRAM" --paddies 0 2> error || code=$?
[ "$code" = 2 ]

# A report that can't be written isn't passed off as a success.
if [ -w /dev/full ]; then
  code=0
  "$PROGRAM" > /dev/full 2> error || code=$?
  [ "$code" = 1 ]
  grep -q 'the report is incomplete' error
fi
