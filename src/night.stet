// The city's calendar. A night runs from noon to noon by the city's clocks, and is named by the
// date on which it starts.
import json { Json }
import settings
import time { Date, TimeOfDay }
import zone { LocalTime, Zone }

pub const turnover_hour = 12
const noon = TimeOfDay { hour: turnover_hour, minute: 0, second: 0, ms: 0 }

pub type Night { pub readonly date: Date, clocks: Frozen<Zone> }

// Returns the night that's under way at this moment, in the zone that main has given.
pub fn night_at(moment: Moment) -> Night { Night.containing(settings.Given<Zone>.get(), moment) }

pub fn Night.containing(clocks: Frozen<Zone>, moment: Moment) -> Night {
  local = clocks.to_local(moment)
  Night { date: add_days(local.date, if is_morning(local.time) { -1 } else { 0 }), clocks }
}

pub fn Night.next(self) -> Night { Night { date: add_days(@date, 1), clocks: @clocks } }

pub fn Night.starts(self) -> Moment { @at(noon) }
pub fn Night.ends(self) -> Moment { @next().starts() }

// Whether this or any other night starts at that moment.
pub fn Night.is_noon(self, moment: Moment) -> Bool {
  Night.containing(@clocks, moment).starts() == moment
}

// Returns when the clocks first reach this time during the night. If they skip it, that's when they
// jump, so a later time of the night is never an earlier moment.
pub fn Night.at(self, wall: TimeOfDay) -> Moment {
  date = add_days(@date, if is_morning(wall) { 1 } else { 0 })
  match @clocks.to_moment(LocalTime { date, time: wall }) {
    :unique(moment) | :ambiguous(moment, _) => moment
    :skipped(earlier, _) => @clocks.next_change(earlier) else panic("only a change skips a time")
  }
}

fn is_morning(wall: TimeOfDay) -> Bool { wall.hour < turnover_hour }

fn add_days(date: Date, days: Int) -> Date {
  date.plus_days(days) else panic("the clock is within the years 1 to 9998")
}

// Orders the times of one night, in which 23:00 comes before 02:00.
fn order_in_night(wall: TimeOfDay) -> (Bool, Int) { (is_morning(wall), wall.ms_since_midnight()) }

pub type GraceMinutes = Int where 1 <= it <= 720

// A shelter's hours. Guests who are staying on are due back at `return_by`. Someone new is given
// `grace_minutes` on top of their journey.
pub data Hours {
  opens: TimeOfDay,
  return_by: TimeOfDay,
  closes: TimeOfDay,
  grace_minutes: GraceMinutes = 30,
}
  where order_in_night(opens) < order_in_night(return_by) <= order_in_night(closes),
    "must go opens, return_by, closes, within one night from noon to noon"

pub Hours is Json

pub type Grace = Duration where 1m <= it <= 12h

// A shelter's hours on one night.
pub data Doors { opens: Moment, return_by: Moment, closes: Moment, grace: Grace }
  where return_by <= closes

pub fn Hours.on(self, night: Night) -> Doors {
  Doors {
    opens: night.at(@opens),
    return_by: night.at(@return_by),
    closes: night.at(@closes),
    grace: 1m * @grace_minutes,
  }
}
