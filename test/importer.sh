#!/bin/sh
# Uses the package from a separate, new program, as README.md says to. Stet holds a package to
# rules there that it doesn't apply in the package's own folder.
set -eu

package=$PWD
work=$(mktemp -d)
trap 'rm -rf "$work"' EXIT

# Prints README.md's blocks of one language.
readme_block() { sed -n "/^\`\`\`$1\$/,/^\`\`\`\$/{/^\`\`\`/!p;}" "$package/README.md"; }

# Makes a program of NAME.stet, which has to print exactly NAME.expected.
check_program() (
  stet new "$1" tool empty
  cd "$1"
  stet add "$package" local/crowds
  cp "../$1.stet" src/main.stet

  stet build
  tmp/main > built.txt
  diff "../$1.expected" built.txt
)

cd "$work"

readme_block stet > example.stet
readme_block text > example.expected
check_program example
