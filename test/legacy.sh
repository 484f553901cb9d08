#!/bin/sh
# Runs the older Python module's own tests.
set -eu
python3 -B -m unittest discover --start-directory "$(dirname "$0")/../legacy"
