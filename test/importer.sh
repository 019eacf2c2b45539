#!/bin/sh
# Builds separate, new programs that import the package. Stet holds a package to rules there that it
# doesn't apply in the package's own folder.
#
# `stet add` takes a minute, so this copies the package into a restricted folder, which Stet
# compiles as a package too. slow/release.sh adds it as README.md says.
set -eu

check_program() (
  stet new "$1" tool empty
  cd "$1"
  mkdir crowds
  cp -R "$package/crowds.stet" "$package/core" "$package/proofs" crowds
  echo "folder crowds restricted" >> package.stet
  sed 's|^import local/crowds|import crowds|' "../$1.stet" > src/main.stet

  stet build
  tmp/main > built.txt
  diff "../$1.expected" built.txt
)

. test/programs.sh
