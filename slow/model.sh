#!/bin/sh
# Runs test/model.py with four times as many samples as the gate does, which takes over a minute.
set -e
cd "$(dirname "$0")/.."
project=$PWD
stet build
folder=$(mktemp -d)
trap 'rm -r "$folder"' EXIT
cd "$folder"
PROGRAM="$project/tmp/main" PORT="${PORT:-8091}" python3 "$project/test/model.py" 200
