#!/bin/sh
# Checks that mistakes are refused, where no test can, since they end the process.
set -eu

mkdir -p tmp
work=$(mktemp -d tmp/misuse_XXXXXX)
trap 'rm -rf "$work"' EXIT

complain() {
  echo "$1"
  cat "$work/output"
  exit 1
}

# A registry inside another's `with`.
stet build tests/programs/nested.stet --dev -o "$work/nested" >"$work/output" 2>&1 ||
  complain "nested.stet didn't build"
"$work/nested" nothing >"$work/output" 2>&1 || complain "a registry's own \`with\` was refused"

# The program logs "allowed" if it gets past the call, so a later panic doesn't count.
expect_panic() {
  if "$work/nested" "$1" >"$work/output" 2>&1 || grep -q allowed "$work/output"; then
    complain "$1 was allowed"
  fi
  grep -q "$2" "$work/output" || complain "$1 stopped for another reason"
}

expect_panic run "needs a .with. of its own"
for call in get drop_from_hub drop_from_lane cache_get refresh clear restart shut_down status \
  record prepare warm_up; do
  expect_panic "$call" "was used inside the .with. of another"
done
