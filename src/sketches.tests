// Logs written as a letter for each meter, such as "ggg..bb", where a dot is undescribed.
import ./depths { Meters, Span }
import ./drill_log { Description, DrillLog, Interval }

pub fn span(top: Meters, bottom: Meters) -> Span { Span { top, bottom } }

pub fn interval(top: Meters, bottom: Meters, rock_type: Str) -> Interval {
  Interval { top, bottom, description: Description { rock_type } }
}

pub fn log_of(intervals: [Interval]) -> DrillLog {
  DrillLog.of(intervals) else panic("the test's intervals overlap")
}

pub fn sketch(letters: Str) -> DrillLog {
  var intervals = List<Interval>()
  for at, letter in letters.bytes {
    if letter != '.' {
      intervals.push(interval(Meters(at), Meters(at + 1), "{Char(letter)}"))
    }
  }

  log_of(intervals)
}
