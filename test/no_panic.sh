#!/bin/sh
# A program that says `must not panic` has to ship. This project's own proofs don't show that, so
# this adds the package to a new project as README.md says, and releases checks/no_panic.stet there.
set -e
package=$PWD
project=$(mktemp -d)
trap 'rm -rf "$project"' EXIT
cd "$project"
stet new . tool empty
stet add "$package" audio/resampler
sed 's|^import resampler|import audio/resampler|' "$package/checks/no_panic.stet" >src/main.stet
stet release
out/main
