# Helpers for the scripts that write and run long scenarios. Times are in seconds from the start of
# 2027.
hour=3600
day=86400
year=$((365 * day))

# Prints an event at each time from $1 to before $2, in steps of $3. The events are the other
# arguments, in turn.
every() {
  first=$1 last=$2 step=$3
  shift 3
  printf '%s\n' "$@" | awk -v first="$first" -v last="$last" -v step="$step" '
    { events[NR - 1] = $0 }
    END { for (at = first; at < last; at += step) print at, events[count++ % NR] }'
}

# Prints the event $2 at the time $1.
at() { echo "$1 $2"; }

# Turns the events on standard input, in any order, into a scenario for three nodes that ends at $1.
scenario() {
  echo "nodes a b c"
  { sort -s -n -k 1,1; at "$1" end; } | awk '
    BEGIN { split("31 28 31 30 31 30 31 31 30 31 30 31", days) }
    {
      day = int($1 / 86400)
      for (month = 0; day >= days[month % 12 + 1]; month++) day -= days[month % 12 + 1]
      $1 = sprintf("%d-%02d-%02d %02d:%02d:%02d", 2027 + int(month / 12), month % 12 + 1, day + 1,
        $1 % 86400 / 3600, $1 % 3600 / 60, $1 % 60)
      print
    }'
}

# Runs the built program, $PROGRAM, on the file `in`, and leaves what it prints in `out`. If that fails
# or takes over a minute, this stops with a message about $1.
run() {
  timeout 60 "$PROGRAM" in > out || { echo "$1: exit code $?, where 124 is too slow" >&2; exit 1; }
}
