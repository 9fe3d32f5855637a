{
  "bands": [
    {"up_to_celsius": -25, "rate": 0.001},
    {"up_to_celsius": -18, "rate": 0.01},
    {"up_to_celsius": 0, "rate": 0.5},
    {"up_to_celsius": 4, "rate": 1},
    {"up_to_celsius": 12, "rate": 2}
  ],
  "cautious_rate": 3,
  "reading_lasts_minutes": 120,
  "grades": [
    {"name": "Superior", "limit": 240},
    {"name": "Standard", "limit": 480},
    {"name": "Production", "limit": 900}
  ],
  "rooms": [
    {"name": "deck", "zone": "deck"},
    {"name": "bin", "zone": "deck"},
    {"name": "freezer", "zone": "freezer"},
    {"name": "hold", "zone": "hold"}
  ]
}
