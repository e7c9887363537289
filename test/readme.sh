#!/bin/sh
# Follows the README's steps, and checks that its example prints what it shows.
set -e
package=$(pwd)
folder=$(mktemp -d)
trap 'rm -rf "$folder"' EXIT

# Prints the README's first block of code in this language.
block() { awk -v fence="\`\`\`$1" 'inside && /^```/ { exit } inside; $0 == fence { inside = 1 }' "$package/README.md"; }

cd "$folder"
eval "$(block sh | sed 's|PATH/TO/THIS/FOLDER|"$package"|')"
block stet > src/main.stet
stet run > printed.txt
block text | diff - printed.txt
