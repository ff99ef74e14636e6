#!/bin/sh
# On a processor with AVX-512, built.sh only runs that version of the vector code. Most users'
# machines run this one.
exec sh test/built.sh --no-avx512
