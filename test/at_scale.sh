#!/bin/sh
# Builds checks/at_scale.stet and runs it. A test or a .stet script isn't optimized, and would take
# minutes over so many diagrams.
set -eu

stet build "$(dirname "$0")/../checks/at_scale.stet" -o at_scale
./at_scale
