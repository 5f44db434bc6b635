#!/bin/sh
# Releases the examples in README.md that have stages.
set -eu
. test/importer/readme.sh

expect_examples_release staged
