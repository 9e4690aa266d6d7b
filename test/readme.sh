#!/bin/sh
# Runs README.md's examples in a new project, as a user would, and checks what they print.
set -e
package=$(pwd)
work=$(mktemp -d)
trap 'rm -rf "$work"' EXIT

# Prints README.md's nth block of code in a language.
block() {
  awk -v start="\`\`\`$1" -v nth="$2" '
    $0 == "```" { inside = 0 }
    inside { print }
    $0 == start { inside = ++seen == nth }
  ' "$package/README.md"
}

cd "$work"
cp "$package/package.stet" .
mkdir src
stet add "$package" lifts/ropesway

block stet 1 > src/main.stet
stet build -o example
./example > printed.txt
block text 1 | diff - printed.txt

# The second goes at the end of the first one's main.
{ block stet 1 | sed '$d'; echo; block stet 2; echo '}'; } > src/main.stet
stet build -o example
./example > printed.txt
{ block text 1; block text 2; } | diff - printed.txt
