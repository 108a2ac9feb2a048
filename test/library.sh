#!/bin/sh
# Adds the library to a new project, as the README says to, and calls it from there.
set -e
library=$(cd "$(dirname "$0")/.." && pwd)

stet new caller tool empty
cd caller
stet add "$library" acme/rollout
cat > src/main.stet <<'END'
import acme/rollout { Dossier, License, audit }
import time { Date }

const valley: Str = embed "valley.json"

fn main() {
  on = Date.of(2026, 5, 30) else panic("that's a date")
  for obligation in audit(License.new(Dossier.from_json(valley)), on).obligations {
    Console.print("{obligation.id} {obligation.standing} {obligation.credited}")
  }
}
END

cp "$library/examples/valley.json" src
stet run > found
printf 'national met 188000.0000\nrural in_breach 8000.0000\n' | diff - found
