// The puzzles come a week at a time, and get harder from Monday to Sunday.
import ./reasoner { Effort }

// `hits` and `totals` are the fewest known hits and totals that a puzzle shows. Until
// `lends_either` is true, each bar borrows the second half of the reply before it.
pub table Day | label: Str | bars: Size | effort: Effort | hits: Size | totals: Size | rugs: Size
    | lends_either: Bool {
  monday    | "Monday"    | 2 | :glance     | 5 | 3 | 0 | false
  tuesday   | "Tuesday"   | 3 | :glance     | 4 | 3 | 0 | false
  wednesday | "Wednesday" | 3 | :try_tricks | 3 | 3 | 0 | false
  thursday  | "Thursday"  | 4 | :try_tricks | 3 | 3 | 0 | true
  friday    | "Friday"    | 4 | :try_tricks | 3 | 4 | 1 | true
  saturday  | "Saturday"  | 5 | :try_beats  | 3 | 4 | 1 | true
  sunday    | "Sunday"    | 6 | :try_beats  | 3 | 5 | 2 | true
}

pub type Week = Int where it >= 1

pub data Night { week: Week = 1, day: Day = :monday }

pub fn address_of(night: Night) -> Href { "?week={night.week}&day={night.day.name}" }

// Reads a night from the two parts of its address. With no day, it's the week's Monday.
pub fn Night.parse(week: Str, day: Str) -> Night? {
  Night {
    week: try Week.of(try week.to_int()),
    day: if day.is_empty() { :monday } else { try Day.from_name(day.lower_ascii()) },
  }
}

test "the parts of a night's address are read as that night" (night: Night) {
  expect Night.parse("{night.week}", night.day.name) == night
}

pub fn Night.weeks_later(self, count: Int) -> Night? {
  Night { week: try Week.of(try @week.checked_add(count)), day: @day }
}

pub fn Night.next(self) -> Night? {
  if Day.all.get(Int(@day) + 1) is some(day) { return Night { week: @week, day } }
  Night { week: @week, day: :monday }.weeks_later(1)
}

expect Night { week: 3, day: :friday }.next() == Night { week: 3, day: :saturday }
expect Night { week: 3, day: :sunday }.next() == Night { week: 4, day: :monday }
