#!/bin/sh
# Runs README.md's first example as it's shown there.
set -eu
. "$(dirname "$0")/helpers.sh"

# Prints the README's fenced block of the kind $1.
block() { sed -n "/^\`\`\`$1\$/,/^\`\`\`\$/p" "$(dirname "$0")/../README.md" | sed '1d;$d'; }

mkdir tmp
ln -s "$PROGRAM" tmp/mediate
block sh > commands
expect_exit 0 sh -e commands
[ -s out ]
expect_text out "$(block text)"
