// The time of day.
import math { tau }
import shading { cos, smoothstep }

const day_seconds = 200.0
pub const hour_seconds = day_seconds / 24
const first_hour = 0.5

// `day` counts from 1, and `hour` runs from 0 to 24.
pub data Date { day: Int, hour: F32 }

pub fn Date.at(seconds: F64) -> Date {
  days = seconds / day_seconds + first_hour / 24
  Date { day: days.floor().to_int_clamped() + 1, hour: F32((days - days.floor()) * 24) }
}

// The sun's height, from -1 at midnight to 1 at noon.
pub fn Date.sun(self) -> F32 { -cos(@hour / 24 * tau) }

// How dark it is, from 0 to 1. These are northern islands in summer, so the night is short.
pub fn Date.night(self) -> F32 { smoothstep(-0.35, -0.8, @sun()) }

pub fn Date.is_fair_time(self) -> Bool { 5 <= @hour < 20 }

// People go to a fair until early afternoon, and then come home.
pub fn Date.is_going_out(self) -> Bool { @hour < 13 }
