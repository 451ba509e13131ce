#!/bin/sh
# Releases users' programs that make claims about their calls of the package. Such a release proves
# what the claims rest on again, and can fail although the package's own proof passes.
set -eu

package=$PWD
work=$(mktemp -d)
trap 'rm -rf "$work"' EXIT
cd "$work"

mkdir src
cp "$package/package.stet" .
stet add "$package" local/widen

# Releases the program on standard input, and checks what it prints.
prints() {
  cat > src/main.stet
  stet release
  out/main > printed
  echo "$1" | diff - printed
}

prints 1 <<'END'
import local/widen { Ladder, Level, Totals }

fn price(table: Totals, now: Moment) -> Int {
  claim if succeeds { result >= 1 }

  :found(found) = table.lookup([], now).outcome else return 1
  max(found.value.mean(), 1)
}

fn main() { Console.print("{price(Totals(Ladder([], [Level { keeps: [] }])), Clock.now())}") }
END

prints 1 <<'END'
import local/widen { Ladder, Level, Totals }

fn median(table: Totals, now: Moment) -> Int {
  claim never panics

  :found(found) = table.lookup_by_vote([], now).outcome else return 1
  found.value.median
}

fn main() { Console.print("{median(Totals(Ladder([], [Level { keeps: [] }])), Clock.now())}") }
END

prints 1 <<'END'
import local/widen { Ladder, Level, Totals }

fn misses(table: Totals, now: Moment) -> Int {
  claim if succeeds { result <= table.ladder.levels.size }

  table.lookup([], now).misses.size
}

fn main() { Console.print("{misses(Totals(Ladder([], [Level { keeps: [] }])), Clock.now())}") }
END
