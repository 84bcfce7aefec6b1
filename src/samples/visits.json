{"lines": [
  {"entry": {"species": ["shama", {"incubation": "11-15", "band_age": "5-7", "rest": 30, "adult_age": 300}]}, "is_undone": false},
  {"entry": {"bird": ["M", "shama", {"sex": "male"}]}, "is_undone": false},
  {"entry": {"bird": ["F", "shama", {"sex": "female"}]}, "is_undone": false},
  {"entry": {"nest": [1, {"father": "M", "mother": "F"}, "1970-01-01"]}, "is_undone": false},
  {"entry": {"visit": [1, {"day": "1970-01-04", "eggs": 3, "chicks": 0, "lost": 0}]}, "is_undone": false},
  {"entry": {"visit": [1, {"stet_version": 2, "day": "1970-01-14", "eggs": 1, "chicks": 1, "lost": 1, "follows_newest_egg": false}]}, "is_undone": false},
  {"entry": {"reband": ["M", "N", "1970-01-15"]}, "is_undone": false},
  {"entry": {"band": [{"nest": 1, "egg": 1}, "C", "1970-01-19"]}, "is_undone": false}
]}
