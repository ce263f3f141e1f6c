#!/bin/sh
# README.md's example has to print just what its comments say, and its claim has to be proved.
. tests/caller/setup.sh

from_readme mountinfo stet > src/main.stet
sed -n 's|.*  // ||p' src/main.stet > expected
test -s expected
stet run src/main.stet > printed
diff expected printed

from_readme "What's proved" stet >> src/main.stet
stet prove --thorough
