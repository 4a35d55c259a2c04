# A script that sources this from the package's folder ends up in a new project, to which the package
# has been added as a user would add it. The project is removed when the script ends.
package=$PWD
project=$(mktemp -d)
trap 'rm -rf "$project"' EXIT
cd "$project"
stet new . tool empty > /dev/null
stet add "$package" local/conflicts

# Each of the README's stet blocks is an example, and the text block with the same number has what
# it prints. If there are none, grep fails, and so does the script.
example_count=$(grep -c '^```stet$' "$package/README.md")

# Prints one of the README's blocks, given its language and its number, counting from 1.
readme_block() {
  awk -v fence="\`\`\`$1" -v wanted="$2" '
    /^```/ { inside = ($0 == fence && ++seen == wanted); next }
    inside' "$package/README.md"
}

# Runs the project's program, and fails unless it prints just what's on standard input.
expect_output() {
  stet run src/main.stet < /dev/null > printed.txt
  diff - printed.txt
}
