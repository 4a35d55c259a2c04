#!/bin/sh
# Adds the package to a new project, as a user would, and builds programs there that say `must not
# panic`. The package's own proofs can't show that this works, since they have only its own callers.
# It takes a minute or two, so the gate doesn't run it. Run it from the package's folder.
set -eu
. test/support/new_project.sh

for example in $(seq "$example_count"); do
  { printf 'must not panic\n\n'; readme_block stet $example; } > src/main.stet
  stet prove --thorough
  readme_block text $example | expect_output
done

# This has a type of its own, a budget, and a check that may fail and runs a search itself.
cat > src/main.stet <<'END'
must not panic

import local/conflicts { Search }

data Pin { name: Text, version: Int }
data TooMany {}

fn can_be_installed(pins: [Pin]) -> Bool {
  if pins.size > 100 { fail TooMany {} }
  var inner = Search.new(pins.map(pin => pin.version))
  found = inner.next(versions => not (versions.has(1) and versions.has(2))) else return true
  found.kind == :repair
}

fn main() {
  pins: List<Pin> = [Pin { name: "zlib", version: 1 }, Pin { name: "zlib", version: 2 }]
  var search = Search.new(pins)
  loop {
    match search.next_within(2, can_be_installed) {
      :found(found) => Console.print("{found.kind.name} {found.positions}")
      :paused => {}
      :finished => break
    }
  }
}
END
stet prove --thorough
printf 'clash [0, 1]\nrepair [1]\nrepair [0]\n' | expect_output

# Here the requirements are borrowed.
cat > src/main.stet <<'END'
must not panic

import local/conflicts { Search }

fn main() {
  pins: Text = "zlib 1\nzlib 2"
  var search = Search.new(pins.lines())
  while search.next(lines => lines.size < 2) is some(found) {
    Console.print(found.members.join(", "))
  }
}
END
stet prove --thorough
printf 'zlib 1, zlib 2\nzlib 2\nzlib 1\n' | expect_output
