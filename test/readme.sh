#!/bin/sh
# README.md's examples have to print just what it says, and its claim has to be proved.
. tests/caller/setup.sh

first='Read the mount table'
follow_readme "$first"
stet run > printed
test -s printed

sed -i 's|/proc/self/mountinfo|table|' src/main.stet package.stet
from_readme "$first" mountinfo > table
from_readme "$first" output > expected
test -s expected
stet run > printed
diff expected printed

from_readme 'Reading and writing' stet > src/main.stet
sed -n 's|.*  // ||p' src/main.stet > expected
test -s expected
stet run src/main.stet > printed
diff expected printed

from_readme "What's proved" stet >> src/main.stet
stet prove --thorough
