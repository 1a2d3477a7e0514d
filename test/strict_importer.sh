#!/bin/sh
# A program that says `must not panic` and `must terminate` can make every call of this package.
# Only a real importer shows that, since the package's own proofs pass either way.
set -eu

package=$PWD
folder=$(mktemp -d)
trap 'rm -rf "$folder"' EXIT

stet new "$folder/timer" tool empty
cd "$folder/timer"
stet add "$package" local/repeats

cat > src/main.stet <<'END'
must not panic
must terminate

import local/repeats

pub fn describe(text: Str, position: Int, elapsed: Duration) -> Text {
  routine = repeats.parse(text) catch error { return "{error}" }
  step = routine.step(position) else return "no such step"
  now = routine.at(elapsed) else return "done"
  "{step.name}, {now.step.name}"
}

fn main() -> u8 { if describe("3x(2s on / 1s off)", 0, 2s) == "on, off" { 0 } else { 1 } }
END

stet prove --thorough
stet run src/main.stet
