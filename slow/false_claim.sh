#!/bin/sh
# Fails unless a game's false claim stops its proof and its release, and is all that they blame.
# Run it from the project's top. It's slow because a release searches long before it gives up.
. test/new_game.inc

# Takes a command of stet's.
refuses() {
  stet "$1" > report.txt 2>&1 && code=0 || code=$?
  cat report.txt
  test $code -ne 0
  test "$(grep ': not proved' report.txt | cut -d: -f1,2)" = src/main.stet:4

  # A line of progress, such as "15 s: proving claims", may name the package without blaming it.
  if grep -v '^[0-9]* s: ' report.txt | grep -e deps/ -e 'held up'; then exit 1; fi
}

placing_game 0 > "$games/source.txt"
new_game false_claim < "$games/source.txt"
refuses prove
refuses release
test ! -e out/main
