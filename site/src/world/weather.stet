// The hour that's simulated, and what its rain does. Times are in seconds from 17:00.

pub const hour = 3600

pub type Second = Int where 0 <= it <= hour

// At the height of a storm, this many more requests come in, and riders are this much slower.
pub table Storm | label: Str | extra_demand_percent: Int | slowdown_percent: Int {
  dry           | "Dry"      | 0                         | 0
  shower        | "Shower"   | 20                        | 15
  downpour      | "Downpour" | 45                        | 25
  monsoon       | "Monsoon"  | 90                        | 35
}

// The rain builds between the first two of these times, and eases between the last two.
pub const rain_starts = 600
const rain_peaks = 780
const rain_eases = 2700
pub const rain_ends = 3000

pub const dry_meters_a_minute = 480

// How hard it's raining, as a percentage of the storm's height.
pub fn Storm.strength(self, at: Int) -> Int {
  claim 0 <= result <= 100

  if self == :dry or not (rain_starts < at < rain_ends) { return 0 }
  rising = (at - rain_starts) * 100 / (rain_peaks - rain_starts)
  falling = (rain_ends - at) * 100 / (rain_ends - rain_eases)
  min(min(rising, falling), 100)
}

// In meters a minute.
pub type Speed = Int where 60 <= it <= 1000

pub fn Storm.speed(self, at: Int) -> Speed {
  claim never panics

  dry_meters_a_minute - dry_meters_a_minute * @slowdown_percent * @strength(at) / 10_000
}

// The number of requests, as a multiple of a dry evening's.
pub fn Storm.demand(self, at: Int) -> F64 {
  1.0 + F64(@extra_demand_percent * @strength(at)) / 10_000.0
}

expect Storm.downpour.speed(600) == 480 and Storm.downpour.speed(1800) == 360
expect Storm.downpour.strength(690) == 50 and Storm.downpour.strength(2850) == 50
expect Storm.monsoon.strength(3000) == 0 and Storm.dry.strength(1800) == 0
expect Storm.all.map(storm => storm.speed(1800)) == [480, 408, 360, 312]
expect Storm.monsoon.demand(1800) == 1.9
