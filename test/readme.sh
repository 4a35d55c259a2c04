#!/bin/sh
# Adds the package to a new project, as a user would, and runs the README's examples there.
set -eu
. test/support/new_project.sh

for example in $(seq "$example_count"); do
  readme_block stet $example > src/main.stet
  readme_block text $example | expect_output
done
