#!/bin/sh
# Like importer.sh, for the README's ranked search.
set -eu
package=$PWD
project=$(mktemp -d)
trap 'rm -rf "$project"' EXIT
cd "$project"
stet new . tool empty > /dev/null
stet add "$package" local/conflicts

readme_block() {
  sed -n '/^## Cheapest first/,/^## /p' "$package/README.md" |
    sed -n "/^\`\`\`$1\$/,/^\`\`\`\$/p" | grep -v '^```'
}

{ printf 'must not panic\n\n'; readme_block stet; } > src/main.stet
stet prove --thorough
stet run src/main.stet > printed.txt
readme_block text | diff - printed.txt
