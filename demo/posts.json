[
  {"number": 1, "date": "2027-01-02T09:00:00Z", "title": "Winter hours", "html": "<p>We open at nine.</p>"},
  {"number": 2, "date": "2027-01-03T09:00:00Z", "title": "Ice at pier 2", "html": "<p>Walk with care.</p>", "tags": ["safety"]},
  {"number": 3, "date": "2027-01-04T09:00:00Z", "title": "Fuel & water", "html": "<p>Both are back.</p>"},
  {"number": 4, "date": "2027-01-05T09:00:00Z", "title": "New berths", "html": "<p>See the <a href=\"map.png\">map</a>.</p>"},
  {"number": 5, "date": "2027-01-06T09:00:00Z", "title": "Gale warning", "html": "<p>Double your lines.</p>", "tags": ["safety"]}
]
