// Which night it is at the yard.
import time { Date }
import tzdata
import zone { Zone }

// The border's time zones, from west to east.
pub table YardClock | zone_name: Str          | cities: Str {
  tijuana           | "America/Tijuana"       | "Tijuana, Tecate, Mexicali"
  sonora            | "America/Hermosillo"    | "San Luis Río Colorado, Nogales, Agua Prieta"
  juarez            | "America/Ciudad_Juarez" | "Ciudad Juárez"
  matamoros         | "America/Matamoros"     | "Ojinaga, Piedras Negras, Nuevo Laredo, Reynosa, Matamoros"
}

const nightfall_hour = 18

fn YardClock.zone(self) -> Zone {
  tzdata.load(@zone_name) else panic("every border zone is in tzdata")
}

pub fn YardClock.today(self, now: Moment) -> Date { @zone().to_local(now).date }

// The latest night that has begun. A night is named for the date of its evening.
pub fn YardClock.latest_night(self, now: Moment) -> Date {
  local = @zone().to_local(now)
  if local.time.hour >= nightfall_hour { local.date } else { shifted(local.date, -1) }
}

// Only for a night that's near the present, and not for one that a caller has sent.
pub fn shifted(night: Date, nights: Int) -> Date {
  night.plus_days(nights) else panic("the present is far from the calendar's ends")
}
