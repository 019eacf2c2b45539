#!/bin/sh
# Holds test/bands.sh to the time that NOTES.md allows. Run it from the package's folder, on a
# machine that's doing nothing else.
exec sh test/bands.sh 12
