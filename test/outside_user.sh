#!/bin/sh
# Adds the library to a project of someone else's, and gets a haul's grade and history there.
set -eu
library=$(cd "$(dirname "$0")/.." && pwd)
folder=$(mktemp -d)
trap 'rm -rf "$folder"' EXIT

stet new "$folder/user" tool empty
cd "$folder/user"
stet add "$library" trawler/gradeclock

cat > src/main.stet <<'END'
import trawler/gradeclock { Factory }
import trawler/gradeclock/history
import trawler/gradeclock/outlook
import trawler/gradeclock/policy { Policy }

const policy_json: Str = embed "policy.json"

fn main() {
  var ship = Factory.new(Policy.parse(policy_json), 0)
  ship.record_temperature("deck", 5)
  ship.haul("H1", "deck")
  ship.advance(60)
  for standing in outlook.first_to_drop(ship, :waiting) {
    Console.print("{standing.lot} {standing.exposure.points}")
  }

  ship.move("H1", "hold")
  ship.advance(120)
  ship.inspect("H1", "Production")
  past = history.of(ship, "H1") else panic("it was hauled")
  for loss in past.losses { Console.print("{loss.grade.name} {loss.at} {loss.room}") }
}
END
cp "$library/demo/policy.json" src/

printed=$(stet run)
echo "$printed"
test "$printed" = "H1 120.0000
Superior 101 hold
Standard 120 hold"
