// Choosing an overnight show by its number.
import locale
import ./game
import ./rules/show_number { ShowNumber, read_number }

pub var typed = ""
pub var is_refused = false

pub fn offer_today() {
  date = locale.local_date(Clock.now()) else panic("a browser knows its own time zone")
  offer(date.year * 10_000 + date.month * 100 + date.day)
}

pub fn offer(number: ShowNumber) {
  @typed = "{number}"
  @is_refused = false
  game.choose(:show(number))
}

// The house on the page is always that of the last good number.
pub fn retype(text: Str) {
  @typed = text
  @is_refused = false
  if read_number(text) is some(number) { game.choose(:show(number)) }
}

pub fn take_first_call() {
  @is_refused = read_number(@typed) is none
  if not @is_refused { game.take_call() }
}
