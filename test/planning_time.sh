#!/bin/sh
# Times planning as the server is built. A .stet script here would get a development build, whose
# inner loops take two or three times as long.
set -e
stet build "$(dirname "$0")/../timing/planning_time.stet" -o planning_time
./planning_time
