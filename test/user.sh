#!/bin/sh
# Adds the package to a new program, as a user would. The README's examples have to print what their
# comments say, and code that could get around a rule mustn't compile.
set -eu
. test/new_program.sh

# Runs the README's example with that number, and compares what it prints with standard input.
example() {
  awk -v wanted="$1" '/^```$/ { inside = 0 } inside; /^```stet$/ { inside = ++seen == wanted }' \
    "$package/README.md" > src/main.stet
  stet run < /dev/null > "$work/printed"
  diff - "$work/printed"
}

example 1 <<'END'
ask east
call again in 20ms
ask west
call again in 980ms
cancel east
attempt 1 won
END

example 2 <<'END'
ask east
east:80 rests for 10s
ask west
east:80 rests for 9s
ask east
END

# Writes a program with a hedger, a request and an attempt, and then the given line.
write_program() {
  cat > src/main.stet <<END
import acme/hedge

fn main() {
  now = Clock.monotonic()
  var hedger = hedge.Hedger<Int>(:fixed(20ms), share: 0.5, burst: 10)
  var request = hedger.open([1, 2], deadline: now + 1s)
  attempt = hedger.poll(edit request, now).launch else return
  $1
  _ = hedger.report(edit request, attempt, :succeeded, now)
}
END
}

# Takes the error's code, and the line that has to cause it.
refused() {
  write_program "$2"
  if stet check > "$work/errors" 2>&1 || ! grep -q ":8:[0-9]*: error: $1:" "$work/errors"; then
    echo "expected $1 for: $2"
    cat "$work/errors"
    exit 1
  fi
}

write_program 'hedge.Attempt { index, .. } = attempt; _ = hedge.Share.units(index)'
stet check > /dev/null

refused unmet-trait 'var twin = copy request; _ = twin.abandon()'
refused unmet-trait 'var twin = copy hedger; _ = twin.poll(edit request, now)'
refused private-field 'request.alternatives.reverse()'
refused private-field '_ = request.race.abandon()'
refused private-field 'hedger.budget.count_first_attempt()'
refused private-field 'hedger.health.win("east", 0)'
refused private-field '_ = hedge.Attempt { ..attempt, index: 1 }'
refused private-field 'hedge.Attempt { hedger: _, request: _, index: _, backup: _ } = attempt'
refused literal-range '_ = hedge.Hedger<Int>(:fixed(20ms), share: 1, burst: 10)'
refused literal-range '_ = hedge.Adaptive { percentile: 100, min_delay: -1ms, max_delay: 50ms }'
refused literal-range '_ = hedge.Adaptive { percentile: 100, min_delay: 51ms, max_delay: 50ms }'
