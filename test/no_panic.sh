#!/bin/sh
# A program that says `must not panic` has to ship. This project's own proofs don't show that, so
# this adds the package to a new project as README.md says, and releases checks/no_panic.stet there.
set -e
package=$PWD
program=$package/checks/no_panic.stet

# A release only looks at the calls that a program makes, so a new one has to be added to it.
calls=$(stet doc resampler.stet | sed -nE 's/^(pub|export) [a-z ]*fn ([A-Za-z0-9_.]+).*/\2/p')
[ -n "$calls" ] || { echo "stet doc lists no calls"; exit 1; }
for call in $calls; do
  grep -qiF "$call(" "$program" || { echo "checks/no_panic.stet never calls $call"; exit 1; }
done

project=$(mktemp -d)
trap 'rm -rf "$project"' EXIT
cd "$project"
stet new . tool empty
stet add "$package" audio/resampler
sed 's|^import resampler|import audio/resampler|' "$program" >src/main.stet
stet release
out/main
