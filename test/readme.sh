#!/bin/sh
# Runs README.md's example in a new project, and compares what it prints with what's shown.
set -eu

package=$PWD
project=$(mktemp -d)
trap 'rm -rf "$project"' EXIT

# The lines of all the README's blocks of one kind.
blocks() { awk -v fence="\`\`\`$1" '/^```/ { inside = $0 == fence; next } inside' "$package/README.md"; }

cd "$project"
stet new . tool empty > /dev/null
stet add "$package" acme/scorecard > /dev/null

# The second block goes at the end of the first one's main.
{ blocks stet | grep -vx '}'; echo '}'; } > src/main.stet
stet run src/main.stet > printed
blocks text | diff - printed
