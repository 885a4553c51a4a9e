// Harlow County's record book, which is all made up. Like a real one, it has overlaps and a gap.
import ../rules/records { Record }
import ./filing {
  agreement, between, deed, driveway, power_line, right_of_way, since, strip, yearly,
}

pub const all: List<Record> = mill_creek + quarry + heron_lake

const mill_creek: List<Record> = [
  right_of_way("RW-101", "1974 widening plat", :county, strip(:mill_creek, 0.0, 1.2, :both, 0, 40)),
  // These two surveys put the town line 53 feet apart.
  right_of_way("RW-102", "1931 road order", :county, strip(:mill_creek, 1.2, 2.41, :both, 0, 33)),
  right_of_way("RW-103", "1988 annexation", :town, strip(:mill_creek, 2.4, 3.6, :both, 0, 30)),
  deed("D-110", "Dairy pastures", :yoder, strip(:mill_creek, 0.0, 1.2, :both, 40, 100)),
  deed("D-111", "Orchard", :baptiste, strip(:mill_creek, 1.2, 2.41, :left, 33, 100)),
  deed("D-112", "Home farm", :okafor, strip(:mill_creek, 1.2, 2.41, :right, 33, 100)),
  deed("D-113", "House and woodlot", :lindqvist, strip(:mill_creek, 2.41, 3.6, :left, 30, 100)),
  deed("D-114", "Hall and fairground", :grange, strip(:mill_creek, 2.41, 3.6, :right, 30, 100)),
  agreement(
    "AG-11",
    "Winter plow turnaround",
    :town,
    strip(:mill_creek, 2.38, 2.4, :right, 11, 33),
    [:ditch, :pipe],
    between("2024-11-01", "2034-04-15", season: yearly((11, 1), (4, 15))),
  ),
  agreement(
    "AG-12",
    "Summer patching",
    :county,
    strip(:mill_creek, 2.4, 3.6, :both, 0, 15),
    [:pothole],
    since("2022-05-01", season: yearly((5, 1), (10, 31))),
  ),
  agreement(
    "AG-13",
    "Storm cleanup",
    :town,
    strip(:mill_creek, 1.8, 2.4, :both, 0, 33),
    [:tree],
    between("2015-01-01", "2024-12-31"),
  ),
  // Each spring, these two give the same length of ditch to different parties.
  agreement(
    "AG-14",
    "Field drain outlet",
    :drainage,
    strip(:mill_creek, 0.4, 0.9, :left, 15, 40),
    [:ditch, :pipe],
    since("2009-03-15"),
  ),
  agreement(
    "AG-15",
    "Spring tile flushing",
    :yoder,
    strip(:mill_creek, 0.75, 0.8, :left, 15, 40),
    [:ditch],
    since("2021-04-01", season: yearly((4, 1), (6, 30))),
  ),
  driveway(
    "DP-31",
    "Yoder milk lane",
    :yoder,
    strip(:mill_creek, 0.615, 0.625, :left, 15, 40),
    since("1998-08-03"),
  ),
  driveway(
    "DP-32",
    "Baptiste farm stand",
    :baptiste,
    strip(:mill_creek, 1.845, 1.855, :left, 15, 33),
    since("2011-05-19"),
  ),
  driveway(
    "DP-33",
    "Okafor driveway",
    :okafor,
    strip(:mill_creek, 2.355, 2.365, :right, 15, 33),
    since("2016-06-10"),
  ),
  driveway(
    "DP-34",
    "Lindqvist driveway",
    :lindqvist,
    strip(:mill_creek, 2.425, 2.435, :left, 15, 30),
    since("2003-09-22"),
  ),
  driveway(
    "DP-35",
    "Grange Hall entrance",
    :grange,
    strip(:mill_creek, 2.895, 2.905, :right, 15, 30),
    since("1990-04-02"),
  ),
  power_line("UP-41", "Power line clearance", strip(:mill_creek, 1.2, 2.3, :left, 22, 42)),
]

const quarry: List<Record> = [
  right_of_way("RW-201", "Route 28 junction", :state, strip(:quarry, 0.0, 0.06, :both, 0, 100)),
  right_of_way("RW-202", "1948 road order", :county, strip(:quarry, 0.06, 1.09, :both, 0, 33)),
  right_of_way("RW-203", "1889 rail charter", :railroad, strip(:quarry, 1.09, 1.11, :both, 0, 100)),
  right_of_way("RW-204", "1952 extension", :county, strip(:quarry, 1.11, 2.4, :both, 0, 33)),
  deed("D-210", "Hay ground", :yoder, strip(:quarry, 0.06, 1.09, :left, 33, 100)),
  deed("D-211", "Pine stand", :timber, strip(:quarry, 0.06, 1.09, :right, 33, 100)),
  deed("D-212", "Pit and stockyard", :quarry, strip(:quarry, 1.11, 2.4, :both, 33, 100)),
  agreement(
    "AG-21",
    "Junction upkeep",
    :county,
    strip(:quarry, 0.02, 0.06, :both, 0, 33),
    [:tree, :pothole],
    between("2023-07-01", "2033-06-30"),
  ),
  // Loaded trucks use only the west lane.
  agreement(
    "AG-22",
    "Haul route",
    :quarry,
    strip(:quarry, 1.11, 1.9, :left, 0, 16),
    [:pothole],
    since("2020-03-01", season: yearly((3, 1), (11, 30))),
  ),
  driveway(
    "DP-36",
    "Quarry gate",
    :quarry,
    strip(:quarry, 1.895, 1.91, :left, 16, 33),
    since("1985-02-11"),
  ),
]

const heron_lake: List<Record> = [
  // Nobody recorded the road between these two, where the creek once took out the bridge.
  right_of_way("RW-301", "1922 road order", :county, strip(:heron_lake, 0.0, 1.3, :both, 0, 25)),
  right_of_way("RW-302", "1957 relocation", :county, strip(:heron_lake, 1.32, 2.0, :both, 0, 25)),
  deed("D-310", "Timber tract", :timber, strip(:heron_lake, 0.0, 2.0, :left, 25, 100)),
  deed("D-311", "Campground", :camp, strip(:heron_lake, 0.0, 1.6, :right, 25, 100)),
  // This deed takes the road to be narrower than the county does.
  deed("D-312", "1904 shore lot", :camp, strip(:heron_lake, 1.6, 2.0, :right, 17, 100)),
  agreement(
    "AG-23",
    "Camp season tree watch",
    :camp,
    strip(:heron_lake, 0.4, 1.0, :right, 12, 25),
    [:tree],
    since("2019-06-01", season: yearly((6, 1), (8, 31))),
  ),
  driveway(
    "DP-37",
    "Camp Heron gate",
    :camp,
    strip(:heron_lake, 0.595, 0.605, :right, 12, 25),
    between("2005-01-01", "2024-12-31"),
  ),
  driveway(
    "DP-38",
    "Winter log landing",
    :timber,
    strip(:heron_lake, 0.995, 1.01, :left, 12, 25),
    since("2023-12-01", season: yearly((12, 1), (3, 15))),
  ),
  power_line("UP-42", "Camp service line", strip(:heron_lake, 0.0, 0.59, :right, 16, 34)),
]
