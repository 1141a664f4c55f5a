#!/bin/sh
# Runs the scripts here, which take too long for the gate, each on a new server with no data.
#
#     slow/run.sh                      all of them
#     slow/run.sh slow/history.stet    just that one
set -e
cd "$(dirname "$0")/.."
[ $# -gt 0 ] || set -- slow/*.stet
stet build

export PROGRAM="$PWD/tmp/main" PORT="${PORT:-8099}"
export URL="http://127.0.0.1:$PORT"
folder=$(mktemp -d)
trap 'rm -rf "$folder"' EXIT
for script in "$@"; do
  echo "== $script"
  DATA="$folder/data" stet run "$script"
  rm -rf "$folder/data"
done
