#!/bin/sh
# The example in README.md runs in a new program, and prints what the page says.
set -eu

package=$PWD
folder=$(mktemp -d)
trap 'rm -rf "$folder"' EXIT

# Prints the page's fenced block in this language.
block() { sed -n "/^\`\`\`$1\$/,/^\`\`\`\$/p" "$package/README.md" | sed '1d;$d'; }

stet new "$folder/example" tool empty
cd "$folder/example"
stet add "$package" local/repeats

block stet > src/main.stet
stet run src/main.stet > "$folder/printed"
block text | diff - "$folder/printed"
