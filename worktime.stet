// Calendars of open hours, and arithmetic on the working time in them.

pub module

must not panic

import ./local_moment

pub type LocalMoment = local_moment.LocalMoment
