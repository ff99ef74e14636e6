#!/bin/sh
# On a processor with AVX-512, built.sh only runs that version of the vector code. Most users'
# machines run this one.
set -e
for check in blocks offset quality release; do
  stet build "checks/$check.stet" --no-avx512 -o "tmp/$check-avx2"
  "tmp/$check-avx2"
done
