#!/bin/sh
# Runs test/compare_with_model.py with four times as many samples as the gate does. That takes minutes.
set -e
cd "$(dirname "$0")/.."
project=$PWD
stet build
folder=$(mktemp -d)
trap 'rm -r "$folder"' EXIT
cd "$folder"
PROGRAM="$project/tmp/main" PORT="${PORT:-8091}" python3 "$project/test/compare_with_model.py" 200
