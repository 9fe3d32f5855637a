#!/bin/sh
# Adds the library to a project of someone else's, and grades a haul there.
set -eu
library=$(cd "$(dirname "$0")/.." && pwd)
folder=$(mktemp -d)
trap 'rm -rf "$folder"' EXIT

stet new "$folder/user" tool empty
cd "$folder/user"
stet add "$library" trawler/gradeclock

cat > src/main.stet <<'END'
import trawler/gradeclock { Factory }
import trawler/gradeclock/outlook
import trawler/gradeclock/policy { Policy }

const policy_json: Str = embed "policy.json"

fn main() {
  var ship = Factory.new(Policy.parse(policy_json), 0)
  ship.record_temperature("deck", 5)
  ship.haul("H1", "deck")
  ship.advance(60)
  for standing in outlook.first_to_drop(ship, :waiting) {
    Console.print("{standing.lot} {standing.exposure.points}")
  }
}
END
cp "$library/demo/policy.json" src/

printed=$(stet run)
echo "$printed"
test "$printed" = "H1 120.0000"
