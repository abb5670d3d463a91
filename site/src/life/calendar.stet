// The year, which begins with a long autumn because that's when jays are busiest.

// `vigor` is how quickly the oaks grow.
pub table Season | title: Str | seconds: Int | vigor: F32 {
  autumn         | "Autumn"   | 70           | 0.4
  winter         | "Winter"   | 28           | 0
  spring         | "Spring"   | 30           | 1
  summer         | "Summer"   | 22           | 1
}

pub const year_seconds = Season.all.sum(season => season.seconds)

// `phase` runs from 0 to 4 through the year, and passes a whole number as each season begins.
pub data Date { year: Int, season: Season, phase: F32 }

pub fn date_at(time: F64) -> Date {
  years_gone = (time / F64(year_seconds)).floor()
  var left = time - years_gone * F64(year_seconds), season = Season.autumn
  for next in Season.all[1..] {
    if left < F64(season.seconds) { break }
    left -= F64(season.seconds)
    season = next
  }

  phase = F32(Int(season)) + F32(left) / F32(season.seconds)
  Date { year: years_gone.to_int_clamped() + 1, season, phase }
}

expect date_at(35.0) == Date { year: 1, season: :autumn, phase: 0.5 }
expect date_at(98.0) == Date { year: 1, season: :spring, phase: 2.0 }
expect date_at(139.0) == Date { year: 1, season: :summer, phase: 3.5 }
expect date_at(150.0) == Date { year: 2, season: :autumn, phase: 0.0 }
