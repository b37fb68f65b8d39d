// One character of each kind, and the jobs for which it counts.

fn jobs_for(c: Char) -> Text {
  jobs = [
    ("serial", is_plain_digit(c)),
    ("digit", is_digit_or_subscript(c)),
    ("acronym", is_acronym_char(c)),
    ("address", is_address_char(c)),
    ("mailbox", can_end_mailbox(c)),
    ("meaning", is_meaningful(c)),
  ]

  jobs.filter(job => job.1).map(job => job.0).join(" ")
}

test jobs_for {
  '7'       => "serial digit acronym address mailbox meaning"
  '₂'       => "digit acronym address mailbox"
  '²'       => ""
  '٣'       => "address mailbox meaning"
  'P'       => "acronym address mailbox meaning"
  'ж'       => "acronym address mailbox meaning"
  '株'      => "address mailbox meaning"
  'ก'       => "address meaning"
  '\u{301}' => "acronym address mailbox"  // an accent
  '\u{e48}' => "address"                  // a Thai tone
  '👉'      => ""
  '-'       => ""
}

test is_disguised_emoji {
  'ℹ', "PO"               => true
  '\u{fe0f}', "PO"        => true
  '1', "\u{fe0f}\u{20e3}" => true
  '#', "\u{20e3}"         => true
  '1', "\u{fe0f}PO"       => false
  'P', "\u{fe0f}\u{20e3}" => false
  '👉', "PO"              => false
}
