#!/bin/sh
# Checks that mistakes are refused, where no test can: one kind ends the process, and the other
# doesn't compile.
set -eu

mkdir -p tmp
work=$(mktemp -d tmp/misuse_XXXXXX)
trap 'rm -rf "$work"' EXIT

complain() {
  echo "$1"
  cat "$work/output"
  exit 1
}

# A registry inside another's `with`.
stet build tests/programs/nested.stet --dev -o "$work/nested" >"$work/output" 2>&1 ||
  complain "nested.stet didn't build"
"$work/nested" nothing >"$work/output" 2>&1 || complain "a registry's own \`with\` was refused"

# The program logs "allowed" if it gets past the call, so a later panic doesn't count.
expect_panic() {
  if "$work/nested" "$1" >"$work/output" 2>&1 || grep -q allowed "$work/output"; then
    complain "$1 was allowed"
  fi
  grep -q "$2" "$work/output" || complain "$1 stopped for another reason"
}

expect_panic run "needs a .with. of its own"
for call in get drop_from_hub drop_from_lane cache_get refresh clear restart stop recover \
  shut_down status record prepare warm_up; do
  expect_panic "$call" "was used inside the .with. of another"
done

# Something that would outlast `run`. The starter has no heap data, since a borrow of such a value
# can be a copy, which the compiler would let go anywhere.
check_main() {
  cat >"$work/main.stet" <<END
import registry { Error, Needs, Starter }

type Numbers {}

Numbers is Starter {
  Service = Int

  fn start(self, id: Int, _needs: Needs<Numbers>) -> Int fails Error { id }
}

fn main() {
  starter = Numbers {}
  with registry.Services = registry.new<Int>(1) {
    $1
    Console.print("{kept.size}")
  }
}
END
  stet check "$work/main.stet" >"$work/output" 2>&1
}

# These take a type, and the code that gets one from `services`.
store() {
  check_main "var kept = List<$1>(); registry.run(starter, services => kept.push($2))"
}

give_back() {
  check_main "kept = registry.run(starter, services => List<$1>.filled_by(1, _ => $2))"
}

expect_refusal() {
  if store "$@"; then complain "a $1 was stored outside run"; fi
  grep -q borrow-escapes "$work/output" || complain "storing a $1 failed for another reason"
  if give_back "$@"; then complain "a $1 was returned from run"; fi
  grep -q "needs a type that is Owned" "$work/output" ||
    complain "returning a $1 failed for another reason"
}

store Int "services.client().get(0).service()" || complain "a copy couldn't be stored"
give_back Int "services.client().get(0).service()" || complain "a copy couldn't be returned"
expect_refusal "registry.Handle<Numbers>" "services.client().get(0)"
expect_refusal "registry.Client<Numbers>" "services.client()"
