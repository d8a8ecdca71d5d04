#!/bin/sh
# A program that adds the package has to be released with each `must` line that README.md allows.
# The package's own proofs don't show that, since an importer proves these again and assumes less.
set -e

package=$PWD
project=$(mktemp -d)
trap 'rm -rf "$project"' EXIT
cd "$project"
head -n 1 "$package/package.stet" > package.stet
mkdir src
echo 'fn main() {}' > src/main.stet
stet add "$package" local/hypercall > /dev/null

# Releases the program on standard input, which is called $1, and expects it to print $2.
releases() {
  cat > src/main.stet
  if ! stet release > log 2>&1 || ! out/main > printed || [ "$(cat printed)" != "$2" ]; then
    echo "expected a release that prints '$2' for: $1"
    cat log printed
    exit 1
  fi
}

for line in 'must be proved' 'must only panic explicitly' 'must not panic' 'must terminate'; do
  releases "$line" '' <<END
$line

import local/hypercall { Scenario }

fn main() { _ = Scenario { page_tables: [], requests: [] }.run() }
END
done
