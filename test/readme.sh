#!/bin/sh
# Adds the package to a new project, as a user would, and runs README.md's first example there. It
# has to print just what README.md shows.
set -e
package=$PWD
project=$(mktemp -d)
trap 'rm -rf "$project"' EXIT

# Prints README.md's first block of code in this language.
first_block() {
  awk -v fence="\`\`\`$1" '$0 == fence { inside = 1; next } inside && /^```/ { exit } inside' \
    "$package/README.md"
}

cd "$project"
stet new . tool empty
stet add "$package" local/runcode
first_block stet > src/main.stet
stet run src/main.stet > printed
first_block text | diff - printed
