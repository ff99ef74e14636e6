#!/bin/sh
# The proofs are about the source, and the other tests aren't optimized, so the programs in checks/
# check the vector code as it's really built. Any option is passed on to `stet build`.
set -e
for program in checks/*.stet; do
  name=$(basename "$program" .stet)

  # wasm.sh and no_panic.sh run these two, each in its own way.
  case $name in chord | no_panic) continue ;; esac

  stet build "$program" "$@" -o "tmp/$name$*"
  "tmp/$name$*"
done
