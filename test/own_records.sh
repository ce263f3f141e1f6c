#!/bin/sh
# The package's generic claims are proved again for each caller, so try records of other shapes.
. tests/caller/setup.sh

cp "$package/tests/caller/own_records.stet" src/main.stet
stet prove --thorough
