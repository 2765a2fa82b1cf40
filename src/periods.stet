// Consecutive periods of the same length. Each includes its beginning, but not its end.
import time
import ./refusal { Refusal }

pub type DayCount = Int where 1 <= it <= 366
pub type PeriodCount = Int where 1 <= it <= 1_000

pub data Periods { start: Moment, days: DayCount, count: PeriodCount }

pub fn Periods.new(start: Moment, days: Int, count: Int) -> Periods fails Refusal {
  periods = Periods {
    start,
    days: DayCount.of(days) else fail Refusal.bad_period,
    count: PeriodCount.of(count) else fail Refusal.bad_period,
  }

  // A time after the year 9999 can't be shown.
  if periods.beginning(periods.count - 1).ms() > time.max_millis { fail Refusal.bad_period }
  periods
}

pub fn Periods.beginning(self, position: Size) -> Moment { @start + 24h * @days * position }

// Returns none if the moment is before the first period, or after the last.
pub fn Periods.position_of(self, moment: Moment) -> Size? {
  claim if result is some(position) { position < @count }
  claim every position in 0..@count { (result == position) == @includes(position, moment) }

  if moment < @start { return none }
  position = (moment - @start) / (24h * @days)
  if position < @count { position } else { none }
}

pub spec fn Periods.includes(self, position: Int, moment: Moment) -> Bool {
  length = @days * 24h.micros()
  position * length <= moment.micros() - @start.micros() < (position + 1) * length
}
