// What the page tells people about each source's format.
import ../sources { Source }

pub data Guide { label: Text, help: Text, sample: Text }

pub fn for_source(source: Source) -> Guide {
  match source {
    :dump(_) => Guide {
      label: "Telemetry",
      help: "Give a time, a sensor and its counts on each line. Or begin with a heading such as "
        + "“time,BATTERY,RADIO”, and give each sensor a column. Times are ISO 8601, in UTC unless "
        + "they say otherwise, or else seconds.",
      sample: "2027-01-05T10:30:00Z, BATTERY, 1620\n2027-01-05T10:31:00Z, BATTERY, 1634",
    }
    :calibration => Guide {
      label: "Calibration points",
      help: "Give a sensor, its counts and the temperature in °C on each line, with at least two "
        + "lines for each sensor.",
      sample: "BATTERY, 2048, 0\nBATTERY, 1314, 20",
    }
    :shadows => Guide {
      label: "Shadow times",
      help: "Give the time of each entry into shadow on a line of its own. Add the exit after it "
        + "if you'd like the charts shaded. If many entries are missing, give the orbit period "
        + "too, or the orbits are judged by their median length.",
      sample: "2027-01-05T09:38:36Z\n2027-01-05T11:13:12Z, 2027-01-05T11:48:36Z",
    }
    :model => Guide {
      label: "Predicted temperatures",
      help: "To compare the curves with your model, give a sensor, the minutes after entering "
        + "shadow and the predicted °C on each line. Add a mode's name if the line is for that "
        + "mode, and not for the overall curve. Export judges each model, and none changes a curve.",
      sample: "BATTERY, 0, 18.0\nBATTERY, 35.4, 8.9\nBATTERY, 94.6, 18.0",
    }
    :mode_log => Guide {
      label: "Mode changes",
      help: "To fold each operating mode by itself, give a time and the mode that began then on "
        + "each line, in any order. An orbit is in a mode if it begins at least the settling time "
        + "after the mode did, and ends no later than the next change.",
      sample: "2027-01-05T00:00:00Z, STANDBY\n2027-01-05T11:00:00Z, PAYLOAD_ON",
    }
  }
}
