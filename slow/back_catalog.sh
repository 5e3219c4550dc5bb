#!/bin/sh
# Takes a chart with 126 of the largest patterns through the built server. It's too slow for the gate.
set -e
cd "$(dirname "$0")/.."
stet build
top=$PWD
scratch=$(mktemp -d)
trap 'rm -rf "$scratch"' EXIT
cd "$scratch"
export PORT="${PORT:-18080}"
URL="http://127.0.0.1:$PORT" DATA="$scratch/data" PROGRAM="$top/tmp/main" python3 "$top/test/largest.py" --back-catalog
