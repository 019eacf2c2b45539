#!/bin/sh
# Adds the package to new programs as README.md says, and builds and releases them. Run it from the
# package's folder after changing a claim or a proof. It takes about three minutes.
set -eu

check_program() (
  stet new "$1" tool empty
  cd "$1"
  stet add "$package" local/crowds
  cp "../$1.stet" src/main.stet

  stet build
  tmp/main > built.txt
  diff "../$1.expected" built.txt

  stet release
  out/main > released.txt
  diff "../$1.expected" released.txt
)

. test/programs.sh
