{
  "home": {"name": "Hawks", "players": [{"number": 4, "name": "Dean"}]},
  "visitors": {"name": "Wolves", "players": [{"number": 9, "name": "Ike"}]},
  "goals": [{"at": {"period": 1, "reading": 900}, "side": "visitors", "scorer": 9,
    "assists": [], "is_penalty_shot": false}],
  "penalties": [{"at": {"period": 1, "reading": 900}, "side": "home", "offender": 4,
    "served_by": 4, "kind": "minor", "offence": ""}],
  "goalie_changes": []
}