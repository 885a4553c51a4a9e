import ../rules/fixtures { area }

expect in_full(:mill_creek, area(5280, 7920, 16, 24))
  == "MP 1.000–1.500, 16–24 ft south of center (2,640 × 8 ft)"

expect in_full(:quarry, area(528, 529, -24, -16)) == "MP 0.100, 16–24 ft west of center (1 × 8 ft)"
expect across(:quarry, area(0, 1, -24, 6)) == "24 ft west to 6 ft east of center"
