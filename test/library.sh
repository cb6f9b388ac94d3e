#!/bin/sh
# Adds the library to a new project, as its users would, and runs the demo there.
set -eu

library=$(cd "$(dirname "$0")/.." && pwd)

stet new caller tool empty
cd caller
stet add "$library" office/protection
sed 's|^import protection |import office/protection |' "$library/example/demo.stet" > src/main.stet
test "$(stet run)" = 'Palm Realty, through 2026-02-04
Palm Realty is due 40000.00'
