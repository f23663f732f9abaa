#!/bin/sh
# The package has to install cleanly, and README.md's examples have to work in the project that did.
set -eu
. test/new_user.inc

readme_example 1 > src/main.stet
passes stet build --dev -o tmp/example
tmp/example > tmp/printed
readme_example 1 text | diff - tmp/printed

readme_example 2 > src/main.stet
passes stet build --dev -o tmp/example
[ "$(tmp/example)" = "spot 7" ]

readme_example 3 > src/main.stet
passes stet build --dev -o tmp/example
[ "$(tmp/example)" = "5.0" ]

readme_example 4 > src/main.stet
passes stet build --dev -o tmp/example
[ "$(tmp/example)" = "0.75" ]

passes stet prove deps

# `stet add` proves only the claims that a guard needs, and `stet prove deps` takes it that code
# which a spec calls returns. Naming a module of the installed copy does neither, and proves its
# claims for any function that a user could pass.
for module in reruns.stet core/scopes.stet; do
  passes stet prove "deps/local.reruns/$module"
done
