#!/bin/sh
# Runs test/repeats.py with all 60 places of each paper filled, which takes several minutes.
set -e
cd "$(dirname "$0")/.."
stet build
project=$PWD folder=$(mktemp -d)
trap 'rm -r "$folder"' EXIT
cd "$folder"
PLACES=60 PORT=${PORT:-8090} PROGRAM=$project/tmp/main "$project/test/repeats.py"
