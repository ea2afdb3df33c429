// The cooperative's dates are German ones, wherever the server runs.
import time { Date }
import zone

const germany = zone.parse_posix("CET-1CEST,M3.5.0,M10.5.0/3") else panic("that's a valid rule")

pub fn date_of(moment: Moment) -> Date { germany.to_local(moment).date }

test "the date changes at midnight in Germany" {
  for (moment, date) in [
    ("2027-01-31T22:59:59Z", "2027-01-31"),
    ("2027-01-31T23:00:00Z", "2027-02-01"),
    ("2027-06-30T22:00:00Z", "2027-07-01"),
  ] {
    expect "{date_of(time.parse(moment) else panic("not a time"))}" == date
  }
}
