{
  "create": [
    {"id": "sail", "parent": "transport", "nl": "zeilschepen", "en": "sailing ships"},
    {"id": "steam", "parent": "transport", "nl": "stoomschepen", "en": "steamships"}
  ],
  "move": [{"term": "harbours", "parent": "places"}],
  "merge": [{"term": "mugs", "into": "cups"}],
  "split": [
    {"term": "ships", "by_date": [
      {"into": "sail", "through": 1849},
      {"into": "steam", "from": 1850}
    ]},
    {"term": "plates", "by_material": [
      {"into": "metalware", "materials": ["tin", "zilver"]},
      {"into": "ceramics", "materials": ["faience", "porselein"]}
    ], "ignore": ["verf"]}
  ]
}
