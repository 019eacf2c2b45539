#!/bin/sh
# Every claim has to be proved for lists and texts of any size. In this folder, stet also passes a
# claim that's only proved "for values that code can hold", but an importer's release may refuse it.
set -eu

report=$(stet prove --thorough -v 2>&1) || { echo "$report"; exit 1; }

if echo "$report" | grep 'for values that code can hold'; then
  echo "Have these call only spec functions, or state the limit on size that they need."
  exit 1
fi
