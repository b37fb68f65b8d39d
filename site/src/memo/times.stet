// "By 5 PM" has nothing to do with a project manager.
import unicode
import /share/characters { is_acronym_char, is_digit_or_subscript }
import /share/typography { with_plain_digits }
import ./spans { Span, blank_out, first_char_is, last_char_is, runs_in }

// Blanks out the AM or PM of each time. Its digits stay, since they may end an acronym like SOC-2.
pub fn without_times(text: Str) -> Text {
  var endings = List<Span>()
  for number in runs_in(text, is_digit_or_subscript) {
    (gap, rest) = unicode.split_prefix_where(text[number.end..], is_space_within_line)
    size = am_or_pm_size(rest) else continue
    if ends_with_clock_reading(text[..number.end]) {
      endings.push(Span { start: number.end, end: number.end + gap.size + size })
    }
  }

  blank_out(text, endings)
}

// Unicode's own list of spaces leaves out the tab, and the two that have no width.
fn is_space_within_line(c: Char) -> Bool {
  unicode.category(c) is :space_separator or c is '\t' | '\u{200b}' | '\u{feff}'
}

// It's none if the letters go on, as in "PMs", "PM&R" or "P.M.O."
fn am_or_pm_size(text: Str) -> Int? {
  letters = try ["AM", "PM", "A.M.", "P.M."].first_where(it => text.starts_with(it))
  (more, rest) = unicode.split_prefix_where(text[letters.size..], is_acronym_char)
  goes_on = if letters.ends_with(".") {
    more.char_count() == 1
  } else {
    not more.is_empty() or (rest.starts_with("&") and first_char_is(rest[1..], unicode.is_upper))
  }

  if goes_on { none } else { letters.size }
}

// The whole number has to be one, so "17:05" doesn't pass for five o'clock, nor "Q1" for one.
fn ends_with_clock_reading(text: Str, fields_after_hour: Int = 2) -> Bool {
  (before, number) = unicode.split_suffix_where(text, is_digit_or_subscript)
  digits = with_plain_digits(number)
  earlier = before.strip_suffix(":") else before.strip_suffix(".") else before
  if last_char_is(earlier, is_digit_or_subscript) {
    return digits.size == 2
      and fields_after_hour > 0
      and ends_with_clock_reading(earlier, fields_after_hour - 1)
  }

  is_hour = digits.size <= 2 and digits.to_int() is some(1..=12)
  is_hour and not last_char_is(before, is_acronym_char)
}
