#!/bin/sh
# Builds the program, and prints the time and memory that it takes on over a hundred loads. It fails
# if any takes more than README.md allows. It takes about six minutes.
set -eu

cd "$(dirname "$0")/.."
project=$(pwd)
stet build

folder=$(mktemp -d)
trap 'rm -r "$folder"' EXIT
cd "$folder"
PROGRAM=$project/tmp/main "$project/test/limits.py" --all
