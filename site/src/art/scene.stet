// The whole picture, painted from back to front.
import browser
import ../rules/hillside { Terrace }
import ../rules/plan { season_days }
import ../rules/season { Season }
import ./land
import ./shapes { Pen }
import ./sky
import ./yard

pub fn draw(pen: Pen, season: Season, seconds: F64) {
  (hour, weather) = (F64(season.turn), season.weather(season.day))
  light = sky.light_at(hour, weather)
  autumn = (F64(season.day) / F64(season_days)).powi(3)
  pen.line_cap = :round
  pen.line_join = :round

  sky.draw_sky(pen, light, hour, weather, seconds)
  land.draw_hill(pen, autumn)
  yard.draw_yard(pen, autumn)
  for terrace in reverse Terrace.all {
    land.draw_terrace(pen, terrace, F64(season.field.depth(terrace)), light, seconds)
  }

  sky.draw_air(pen, light, weather, seconds)
  yard.draw_lamps(pen, light.darkness)
}
