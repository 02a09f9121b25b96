{
  "teams": ["fire", "first aid"],
  "locations": ["1F control room", "12F office", "24F office"],
  "facilities": ["east stairs", "west stairs", "circuit A"],
  "documents": [
    {"file": "floor-plan.txt", "teams": ["fire", "first aid"]},
    {"file": "contacts.csv", "teams": ["first aid"]}
  ],
  "drives": [
    {
      "name": "red", "location": "1F control room", "capacity": "16 GB",
      "needs": ["circuit A"],
      "reached_by": [{"team": "fire"}, {"team": "first aid", "via": ["east stairs"]}]
    },
    {
      "name": "blue", "location": "12F office", "capacity": "8 GB",
      "reached_by": [{"team": "first aid"}, {"team": "fire", "via": ["east stairs"]}]
    },
    {
      "name": "green", "location": "24F office", "capacity": "8 GB",
      "reached_by": [{"team": "fire", "via": ["east stairs"]}, {"team": "fire", "via": ["west stairs"]}]
    }
  ],
  "scenarios": [
    {"name": "fire on 12F", "loses": ["12F office"]},
    {"name": "earthquake", "loses": ["east stairs", "circuit A"]}
  ]
}
