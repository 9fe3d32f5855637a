// What the tests of several modules share.
import ./gradeclock { Factory, Ingredient }
import ./policy { Policy }

pub const policy_json = """
  \{
    "bands": [
      \{"up_to_celsius": -30, "rate": 0},
      \{"up_to_celsius": -18, "rate": 0.01},
      \{"up_to_celsius": 4, "rate": 1},
      \{"up_to_celsius": 12, "rate": 2}
    ],
    "cautious_rate": 3,
    "reading_lasts_minutes": 30,
    "grades": [\{"name": "A", "limit": 100}, \{"name": "B", "limit": 300}],
    "rooms": [
      \{"name": "deck", "zone": "deck"},
      \{"name": "bin", "zone": "deck"},
      \{"name": "freezer", "zone": "freezer"},
      \{"name": "hold", "zone": "hold"}
    ]
  }
  """

pub fn sample_policy() -> Policy { Policy.parse(policy_json) }

// For its first 30 minutes, a minute costs 2 on deck, 1 in the bin, 0.01 in the freezer and nothing
// in the hold.
pub fn sample_factory() -> Factory {
  var ship = Factory.new(sample_policy(), 0)
  ship.record_temperature("deck", 8)
  ship.record_temperature("bin", 2)
  ship.record_temperature("freezer", -25)
  ship.record_temperature("hold", -32)
  ship
}

pub fn all_of(lot: Str) -> Ingredient { Ingredient { lot, is_used_up: true } }
pub fn part_of(lot: Str) -> Ingredient { Ingredient { lot, is_used_up: false } }
