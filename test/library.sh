#!/bin/sh
# Adds the library to a new project, as README.md says to, and runs README.md's example there.
set -eu
project=$(cd "$(dirname "$0")/.." && pwd)

user=$(mktemp -d)
trap 'rm -rf "$user"' EXIT
cd "$user"

stet new . tool empty
stet add "$project/src/nexus" tax/books
sed -n '/^```stet$/,/^```$/p' "$project/README.md" | grep -v '^```' > src/main.tests
stet test
