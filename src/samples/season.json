{"lines": [
  {"entry": {"species": ["shama", {"incubation": "11-15", "band_age": "5-7", "rest": 30, "adult_age": 300}]}, "is_undone": false},
  {"entry": {"limit": 6.2501}, "is_undone": false},
  {"entry": {"bird": ["M", "shama", {"sex": "male"}]}, "is_undone": false},
  {"entry": {"bird": ["F", "shama", {}]}, "is_undone": false},
  {"entry": {"update": ["F", {"sex": "female", "hatched": "1968-11-27..1968-12-07", "father": "M"}]}, "is_undone": false},
  {"entry": {"nest": [1, {"father": "M", "mother": "F"}, "1970-01-01"]}, "is_undone": false},
  {"entry": {"egg": [{"nest": 1, "egg": 1}, "1970-01-01..1970-01-02"]}, "is_undone": false},
  {"entry": {"egg": [{"nest": 1, "egg": 2}, "1970-01-03"]}, "is_undone": false},
  {"entry": {"sitting": [1, "1970-01-03"]}, "is_undone": false},
  {"entry": {"unhatched": [1, "1970-01-13"]}, "is_undone": false},
  {"entry": {"found": [{"nest": 1, "egg": 1}, "1970-01-12..1970-01-14"]}, "is_undone": false},
  {"entry": {"hatch": [{"nest": 1, "egg": 2}, "1970-01-15"]}, "is_undone": false},
  {"entry": {"loss": [{"nest": 1, "egg": 2}, {"day": "1970-01-16", "why": "fell — \"jatuh\""}]}, "is_undone": false},
  {"entry": {"band": [{"nest": 1, "egg": 1}, "C", "1970-01-20"]}, "is_undone": false},
  {"entry": {"close": [1, "1970-02-10"]}, "is_undone": false},
  {"entry": {"gone": ["M", "1970-02-11"]}, "is_undone": true}
]}
