#!/bin/sh
# README.md's first note has to run as it's shown, from making a project to what it prints.
set -e
readme=$PWD/README.md

# Prints the lines of README.md's block of code in that language.
block() { sed -n "/^\`\`\`$1\$/,/^\`\`\`\$/p" "$readme" | grep -v '^```'; }

commands=$(block sh)
expected=$(block text)

# The commands make their project in a temporary folder, and leave this script in it.
TMPDIR=$(mktemp -d)
export TMPDIR
trap 'rm -rf "$TMPDIR"' EXIT
eval "$commands"

block stet >src/main.stet
printed=$(stet run)
[ "$printed" = "$expected" ] || { echo "README.md's example printed: $printed"; exit 1; }
