#!/bin/sh
# Adds the package to a new project, as README.md says to, and checks what its user is told.
set -eu
. test/set_up_user

# README.md explains this line. A new guard, or another such loop, has to be looked into.
grep -qF 'has 1 call of `panic` and 1 loop that may not terminate. Its claims' added.txt

for example in $(seq "$(grep -c '^```stet$' "$package/README.md")"); do
  # Each of the README's examples prints what its comments say.
  awk -v example="$example" '/^```stet$/ { inside = (++seen == example); next } /^```$/ { inside = 0 } inside' \
    "$package/README.md" > src/main.stet
  sed -n 's|.*// ||p' src/main.stet > expected.txt
  stet run src/main.stet > printed.txt
  diff expected.txt printed.txt

  # A user's release proves some of the package's claims and guards again, and has failed at that
  # while the package's own release passed.
  stet release
done
