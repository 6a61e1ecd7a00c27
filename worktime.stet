// Calendars of open hours, and arithmetic on the working time in them.

pub module

must not panic

import ./hours
import ./local_moment

pub type LocalMoment = local_moment.LocalMoment
pub type Weekday = hours.Weekday
pub type Hours = hours.Hours
pub type Opening = hours.Opening
pub type InvalidHours = hours.InvalidHours

pub const monday_to_friday: List<Weekday> = [:monday, :tuesday, :wednesday, :thursday, :friday]
