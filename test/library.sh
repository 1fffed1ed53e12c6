#!/bin/sh
# Adds the library to a new project, as a dispatcher's program would, and runs README.md's example.
set -eu

project=$(cd "$(dirname "$0")/.." && pwd)

stet new . tool empty
stet add "$project" acme/hours

sed -n '/^```stet$/,/^```$/p' "$project/README.md" | grep -v '^```' > src/main.stet
test "$(stet run src/main.stet)" = '420 driving'
