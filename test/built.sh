#!/bin/sh
# The proofs are about the source, and the other tests aren't optimized, so these programs check the
# vector code as it's really built.
set -e
for check in blocks offset quality release; do
  stet build "checks/$check.stet" -o "tmp/$check"
  "tmp/$check"
done
