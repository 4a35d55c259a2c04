#!/bin/sh
# Adds the package to a new project, as a user would, and runs the README's examples there.
set -eu
package=$PWD
project=$(mktemp -d)
trap 'rm -rf "$project"' EXIT
cd "$project"
stet new . tool empty > /dev/null
stet add "$package" local/conflicts

# Prints the README's first, second or third block of this language.
readme_block() {
  awk -v fence="\`\`\`$1" -v wanted="$2" '
    /^```/ { inside = ($0 == fence && ++seen == wanted); next }
    inside' "$package/README.md"
}

for example in 1 2 3; do
  readme_block stet $example > src/main.stet
  stet run src/main.stet > printed.txt
  readme_block text $example | diff - printed.txt
done
