#!/bin/sh
# Follows the README's steps for its first program, and compares the output with what it shows.
set -eu
package=$PWD
folder=$(mktemp -d)
trap 'rm -rf "$folder"' EXIT

block() { sed -n "/^\`\`\`$1\$/,/^\`\`\`\$/p" "$package/README.md" | sed '1d;$d'; }

cd "$folder"
stet new shop tool empty
cd shop
stet add "$package" acme/derived
block stet > src/main.stet
stet run src/main.stet > "$folder/printed"
block text | diff - "$folder/printed"
