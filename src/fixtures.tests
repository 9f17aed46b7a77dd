// Short ways to write the values that several modules' tests need.
import ./amounts { Amount }
import ./calendar { Day, Period }

pub fn day(text: Str) -> Day { Day.read(text) else panic("that isn't a date") }

pub fn period(first: Str, last: Str = "9999-12-31") -> Period {
  Period { first: day(first), last: day(last) }
}

pub fn amount(text: Str) -> Amount { Amount.read(text) else panic("that isn't an amount") }
