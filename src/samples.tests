// Descriptions that the tests share.
import ./description { Description }

pub const forest_json = """
  \{
    "time": "YYYY-MM-DDThh:mm",
    "interval_seconds": 600,
    "header": ["time,air,soil,rain"],
    "sensors": [
      \{"name": "air", "places": 2},
      \{"name": "soil", "places": 1},
      \{"name": "rain", "places": 0}
    ]
  }
  """

pub fn described(source: Str) -> Description {
  Description.parse(source) catch e { panic("{e.why}") }
}

pub fn forest() -> Description { described(forest_json) }

// A timestamp here looks just like a count, so a line can have two divisions.
pub const counters_json = """
  \{
    "time": "unix",
    "interval_seconds": 600,
    "sensors": [\{"name": "wind", "places": 0}, \{"name": "rain", "places": 0}]
  }
  """

pub fn counters() -> Description { described(counters_json) }
