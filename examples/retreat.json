{
  "settled_on": "2027-03-08",
  "price": 150,
  "ceiling": 165,
  "hardship_fund": 100,
  "rooms": [
    {"name": "Aspen", "capacity": 4, "cost": 280, "deadlines": [{"by": "2027-03-10", "refund": 280}]},
    {"name": "Birch", "capacity": 4, "cost": 280, "deadlines": [{"by": "2027-03-10", "refund": 280}]},
    {"name": "Cedar", "capacity": 4, "cost": 280, "deadlines": [{"by": "2027-03-10", "refund": 280}]},
    {"name": "Cabin", "capacity": 4, "cost": 320}
  ],
  "vans": [
    {"name": "White van", "capacity": 8, "cost": 240,
     "deadlines": [{"by": "2027-03-01", "refund": 240}, {"by": "2027-03-15", "refund": 120}]},
    {"name": "Blue van", "capacity": 8, "cost": 240,
     "deadlines": [{"by": "2027-03-01", "refund": 240}, {"by": "2027-03-15", "refund": 120}]}
  ],
  "extras": [
    {"name": "Meals", "per": "guest", "cost": 40, "deadlines": [{"by": "2027-03-12", "refund": 40}]},
    {"name": "Speaker", "per": "trip", "cost": 40}
  ],
  "discounts": [{"name": "Lodge group rate", "counts": "guests", "minimum": 12, "off_each": 10}],
  "guests": [
    {"name": "Ada", "shares_with": "women", "paid": 150, "room": "Aspen", "van": "White van"},
    {"name": "Beth", "shares_with": "women", "paid": 150, "room": "Aspen", "van": "White van"},
    {"name": "Cora", "shares_with": "women", "paid": 50, "room": "Aspen", "van": "White van"},
    {"name": "Dina", "shares_with": "women", "paid": 150, "room": "Aspen", "van": "White van",
     "status": "withdrew"},
    {"name": "Edie", "shares_with": "women", "paid": 150, "room": "Birch", "van": "Blue van"},
    {"name": "Faye", "shares_with": "women", "paid": 150, "room": "Birch", "van": "Blue van",
     "status": "withdrew"},
    {"name": "Gwen", "shares_with": "women", "paid": 150, "room": "Birch", "van": "Blue van",
     "status": "withdrew"},
    {"name": "Hal", "shares_with": "men", "paid": 150, "room": "Cedar", "van": "Blue van"},
    {"name": "Ian", "shares_with": "men", "paid": 150, "room": "Cedar", "van": "Blue van",
     "status": {"replaced_by": {"name": "Ivan", "shares_with": "men"}}},
    {"name": "Joel", "shares_with": "men", "paid": 150, "room": "Cedar"},
    {"name": "Ken", "shares_with": "men", "paid": 150, "room": "Cedar"},
    {"name": "Lena Okafor", "shares_with": "women", "paid": 150, "room": "Cabin", "van": "White van"},
    {"name": "Mark Okafor", "shares_with": "men", "paid": 150, "room": "Cabin", "van": "White van"},
    {"name": "Nia Okafor", "shares_with": "women", "paid": 150, "room": "Cabin", "van": "White van",
     "status": "withdrew"}
  ],
  "families": [["Lena Okafor", "Mark Okafor", "Nia Okafor"]],
  "keep_apart": [["Hal", "Dina"]]
}
