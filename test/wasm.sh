#!/bin/sh
# Built for Wasm with the option that README.md gives, sixteen voices have to keep up, and to give
# the native build's bits.
set -e
features=$(sed -nE 's/^    stet release .* --wasm-features ([a-z,-]+).*/\1/p' README.md | sort -u)
[ -n "$features" ] || { echo "README.md doesn't say how to build for Wasm"; exit 1; }

stet build checks/chord.stet -o tmp/chord
native=$(tmp/chord)
wasm=$(stet run checks/chord.stet --wasm --release --wasm-features "$features")
[ "$wasm" = "$native" ] || { echo "the hash is $wasm as Wasm, and $native natively"; exit 1; }
