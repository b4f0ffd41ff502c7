{
  "estate": "Bauhinia Court",
  "kinds": [
    {"name": "soil pipe", "problems": ["bathroom ceiling", "toilet backflow"]},
    {"name": "kitchen drain", "problems": ["kitchen ceiling", "damp wall"]},
    {"name": "outside wall", "problems": ["window seepage", "damp wall"]}
  ],
  "towers": [
    {
      "name": "Tower 1",
      "floors": ["G", "1", "2", "3", "5", "6", "7", "8", "9", "10", "11", "12", "15", "16"],
      "flats": ["A", "B", "C", "D"],
      "flats_on": {"G": [], "16": ["A", "C"]},
      "stacks": [
        {"name": "S1", "kind": "soil pipe", "flats": ["A", "B"]},
        {"name": "S2", "kind": "soil pipe", "flats": ["C", "D"]},
        {"name": "K1", "kind": "kitchen drain", "flats": ["A", "D"]},
        {"name": "K2", "kind": "kitchen drain", "flats": ["B", "C"]}
      ],
      "walls": [
        {"name": "North", "kind": "outside wall", "flats": ["A", "B"]},
        {"name": "South", "kind": "outside wall", "flats": ["C", "D"]}
      ]
    },
    {
      "name": "Tower 2",
      "floors": ["G", "1", "2", "3", "5", "6", "7", "8"],
      "flats": ["A", "B"],
      "flats_on": {"G": []},
      "stacks": [
        {"name": "S1", "kind": "soil pipe", "flats": ["A", "B"]},
        {"name": "K1", "kind": "kitchen drain", "flats": ["A", "B"], "to": "3"},
        {"name": "K2", "kind": "kitchen drain", "flats": ["A", "B"], "from": "5"}
      ],
      "walls": [{"name": "South", "kind": "outside wall", "flats": ["A", "B"]}]
    }
  ]
}
