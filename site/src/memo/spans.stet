// Stretches of a text, by their bytes.

pub data Span { start: Int, end: Int }

// The unbroken runs of characters that match.
pub fn runs_in(text: Str, matches: fn(Char) -> Bool) -> List<Span> {
  var runs = List<Span>(), at = 0, start = 0
  for c in text.chars {
    if not matches(c) {
      if start < at { runs.push(Span { start, end: at }) }
      start = at + c.utf8_size()
    }

    at += c.utf8_size()
  }

  if start < at { runs.push(Span { start, end: at }) }
  runs
}

// Makes one span of each row of neighbors that belong together.
pub fn merged(spans: [Span], belong_together: fn(Span, Span) -> Bool) -> List<Span> {
  var wholes = List<Span>()
  for i, span in spans {
    if i > 0 and belong_together(spans[i - 1], span) {
      wholes[wholes.size - 1].end = span.end
    } else {
      wholes.push(span)
    }
  }

  wholes
}

pub fn first_char_is(text: Str, matches: fn(Char) -> Bool) -> Bool {
  var rest = text
  rest.next_char() is some(c) and matches(c)
}

pub fn last_char_is(text: Str, matches: fn(Char) -> Bool) -> Bool {
  var rest = text
  rest.next_back() is some(c) and matches(c)
}

// Overwrites the spans, which are in order, with line breaks, since nothing is read across those.
pub fn blank_out(text: Str, spans: [Span]) -> Text {
  claim result.size == text.size

  var blanked = "", done = 0
  for span in spans {
    blanked.add(text[done..span.start])
    blanked.add("\n".repeat(text[span.start..span.end].size))
    done = span.end
  }

  blanked + text[done..]
}
