{"rows": [
  {"depth": 0, "turn": 0, "item": {"name": "Red Honda", "kind": {"type": "generator", "rating": 3000, "surge_rating": 3500, "outlets": 2}}},
  {"depth": 1, "turn": 1, "item": {"name": "Orange cord", "kind": {"type": "cord", "rating": 1800, "outlets": 3}}},
  {"depth": 2, "turn": 2, "item": {"name": "Soup warmer", "kind": {"type": "appliance", "running": 800, "surge": 0, "is_essential": false}}},
  {"depth": 2, "turn": 3, "item": {"name": "Fridge", "kind": {"type": "appliance", "running": 200, "surge": 1200, "is_essential": true}}},
  {"depth": 1, "turn": 4, "item": {"name": "Work lights", "kind": {"type": "appliance", "running": 300, "surge": 0, "is_essential": true}}},
  {"depth": 0, "turn": 5, "item": {"name": "Blue Yamaha", "kind": {"type": "generator", "rating": 2000, "surge_rating": 2400, "outlets": 2}}},
  {"depth": 1, "turn": 6, "item": {"name": "Yellow cord", "kind": {"type": "cord", "rating": 1560, "outlets": 3}}},
  {"depth": 2, "turn": 7, "item": {"name": "Freezer", "kind": {"type": "appliance", "running": 250, "surge": 1100, "is_essential": true}}},
  {"depth": 2, "turn": 8, "item": {"name": "Coffee urn", "kind": {"type": "appliance", "running": 1500, "surge": 0, "is_essential": false}}},
  {"depth": 2, "turn": 9, "item": {"name": "Phone chargers", "kind": {"type": "appliance", "running": 60, "surge": 0, "is_essential": false}}},
  {"depth": 0, "turn": 10, "item": {"name": "Old Champion", "kind": {"type": "generator", "rating": 3500, "surge_rating": 4000, "outlets": 2}}},
  {"depth": 1, "turn": 11, "item": {"name": "Water pump", "kind": {"type": "appliance", "running": 750, "surge": 1500, "is_essential": true}}},
  {"depth": 1, "turn": 12, "item": {"name": "Black cord", "kind": {"type": "cord", "rating": 1875, "outlets": 3}}},
  {"depth": 2, "turn": 13, "item": {"name": "Rice cooker", "kind": {"type": "appliance", "running": 700, "surge": 0, "is_essential": true}}},
  {"depth": 0, "turn": 14, "item": {"name": "Spare cord", "kind": {"type": "cord", "rating": 1200, "outlets": 3}}},
  {"depth": 0, "turn": 15, "item": {"name": "Fan", "kind": {"type": "appliance", "running": 100, "surge": 150, "is_essential": false}}}
]}
