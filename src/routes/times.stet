// Which times a request may give.
import error

// RFC 3339 has only the years 0 to 9999. An offset can take a time that's written in those outside
// them in UTC, which is how it's sent back.
const year_0 = Moment.from_seconds(-62_167_219_200)
const year_10000 = Moment.from_seconds(253_402_300_800)

pub fn is_sendable(at: Moment) -> Bool { year_0 <= at < year_10000 }

// A resident's clock, or a radar's, may be this far ahead of ours.
const clock_slack = 2m

pub fn refuse_if_future(at: Moment, now: Moment) {
  error.check(at <= now + clock_slack, "that time is in the future", code: "in_the_future")
}
