// Puts emails together from parts whose acronyms are known, and checks that just those are found.
// Each acronym that ought to be found is written «so».
import sim
import unicode
import /share/sample_text { all_emoji, all_with }
import ./scanning { mentions_in }

fn unmarked(text: Str) -> Text { text.replace("«", "").replace("»", "") }

// Takes the marks off, and puts them around what's really found.
fn marked_afresh(text: Str) -> Text {
  keys: List<Text> = ["HR", "PM", "PM/HR", "5P"]
  memo = unmarked(text)
  var marked = "", done = 0
  for mention in mentions_in(memo, Set.of(keys)) {
    marked.add("{memo[done..mention.start]}«{memo[mention.start..mention.end]}»")
    done = mention.end
  }

  marked + memo[done..]
}

fn pick(choices: [Str]) -> Text { Text(choices[Sim.below(choices.size)]) }

const no_break_spaces: [Str] = ["\u{a0}", "\u{202f}", "\u{2007}"]
const other_spaces: [Str] = [" ", " ", "\t", "\u{2003}", "\u{2009}", "\u{3000}"]
const line_breaks: [Str] = ["\n", "\r\n", "\r", "\u{b}", "\u{c}", "\u{85}", "\u{2028}", "\u{2029}"]

fn some_space() -> Text {
  pick(if Sim.below(2) == 0 { no_break_spaces } else { other_spaces })
}

fn some_spaces() -> Text { List.filled_by(Sim.below(4), _ => some_space()).join("") }

fn some_white_space() -> Text {
  if Sim.below(4) == 0 { pick(line_breaks) } else { some_space() }
}

fn some_half_of_day() -> Text { pick(["AM", "PM", "A.M.", "P.M."]) }

fn some_clock_reading() -> Text {
  hour = (1 + Sim.below(12)).zero_pad(1 + Sim.below(2))
  fields = List.filled_by(Sim.below(3), _ => pick([":", "."]) + Sim.below(60).zero_pad(2))
  hour + fields.join("")
}

fn some_link() -> Text {
  labels = List.filled_by(1 + Sim.below(3), _ => pick(["example", "HR", "PO-IT", "HR_2", "TÜV"]))
  name = labels.join(".")
  start = pick([
    "{pick(["https", "HTTP", "GIT+SSH", "S3"])}://{pick(["", "HR@"])}{name}/",
    "{pick(["www", "WWW", "Www", "wWW"])}.{name}{pick(["/", "?", "#"])}",
    "{name}.{pick(["com", "uk", "internal", "рф"])}/",
  ])

  scraps = ["HR", "/", "_(PM)", "[PO]", "?TO=HR@IT.COM", "(www.HR.com)", "5PM", ",", "#"]
  start + List.filled_by(Sim.below(5), _ => pick(scraps)).join("") + pick(["", "/5"])
}

fn some_email_address() -> Text {
  name = pick([
    "hr", "HR", "PM", "R&D", "HR/IT", "O'NEIL", "HR.www.PO", "HR+PO_", "\"HR\"", "HR(UK)", "人事",
  ])
  "{name}@{pick(["example.com", "HR.EXAMPLE.COM", "www.HR.com", "example.com/HR"])}"
}

// Sets an address hard against other text, with only what parts the two between them.
fn surrounded(address: Str) -> Text {
  before = pick([
    "",
    "«HR»{some_white_space()}",
    "«HR»<",
    "«HR»>",
    "«HR»(",
    "«HR»[",
    "[the «PO»](",
    "(«PO»)(",
    "5 PM<",
  ])
  after = pick(["", ".", ").", "]", "{some_white_space()}«PM»", ">«PM»", "<«PM»"])
  before + address + after
}

type Part = prose | time | split_time | other_number | link | email_address | like_an_address

fn some_text(part: Part) -> Text {
  match part {
    :prose => pick(["ask", "«HR»", "«PM»,", "(«AM»)", "«H.R.»/«PO»", "«KPIs»", "café", "«PO».pdf"])
    :time => {
      before = pick(["", "", "(", "9-", "9:00–", "4&", "When:", "so...", "«EOD»/", "9AM-"])
      after = pick(["", "", ".", ")", "’s", "/«HR»", "-6PM", "&6PM"])
      "{before}{some_clock_reading()}{some_spaces()}{some_half_of_day()}{after}"
    }
    :split_time => {
      gap = some_spaces() + pick(line_breaks) + some_spaces()
      "{some_clock_reading()}{gap}«{some_half_of_day()}»"
    }
    :other_number => {
      number = pick([
        "0", "13", "2027", "2,010", "Q1", "v2.10", "17:05", "13.10", "4.2", "5:300", "5.",
        "1:02:03:04",
      ])
      "{number}{some_space()}«{some_half_of_day()}»"
    }
    :link => surrounded(pick(["", "", "“", "«HR»:", "«HR»—", "«HR»..."]) + some_link())
    :email_address => surrounded(pick(["", "", "“", "MAILTO:", "@ann,"]) + some_email_address())
    :like_an_address => pick([
      "@«HR»", "(@«HR»)", "cc:@«HR»", "@«HR»/@«PM»", "«HR».x/«PO»", "«HR».Com/«PO»",
      "«HR».«COM»/«PO»", "«HR».mp3/«PO»", "2.5kg/«HR»", "«HR»...and/«PO»", "etc./«HR»", ".net/«HR»",
      "docs/«HR»/«PO».xlsx", "«WWW».", "Awww.«HR»",
    ])
  }
}

fn some_email(parts: [Part]) -> Text {
  parts.map(part => some_text(part) + some_white_space()).join("")
}

test "just the acronyms in an email are found" (parts: List<Part>) {
  email = some_email(parts)
  expect marked_afresh(email) == email
}

const emoji = all_emoji()
const thai = all_with("Thai")

// Sets `neighbor` hard against the start of each part, and of each acronym.
fn crowded(parts: [Text], neighbor: Str) -> Text {
  parts.map(part => "{neighbor}{part.replace("«", "{neighbor}«")}{some_white_space()}").join("")
}

test "an emoji never changes how what follows it is read" (parts: List<Part>) {
  email = crowded(parts.map(some_text), sim.one_of(emoji))
  expect marked_afresh(email) == email
}

test "nor does any Thai" (parts: List<Part>) {
  // With Thai before it, ".net/HR" is a link to a site with a Thai name.
  texts = parts.map(some_text).filter(text => not text.starts_with("."))
  email = crowded(texts, List.filled_by(1 + Sim.below(3), _ => sim.one_of(thai)).join(""))
  expect marked_afresh(email) == email
}

const one_of_each: List<Text> = [
  "«HR»", "«PM»«HR»", " «PM»", "5 PM", "11:30AM", "www.HR.com", "HR.com/PM", "HR@example.com",
  "@«HR»",
]

test "that holds for every emoji, and every Thai letter and mark" {
  set_time_limit(2m)
  for neighbor in emoji + thai + thai.map(it => "ก{it}") {
    email = one_of_each.map(it => "{neighbor}{it.replace("«", "{neighbor}«")}").join(" ")
    expect marked_afresh(email) == email
  }
}

test "a mark in any script is read as the character that it's on" {
  set_time_limit(2m)
  for mark in all_with("Mark") {
    for base in ["", "(", "ก", "ب"] {
      email = "{base}{mark}«HR» {base}{mark}5 PM {base}{mark}www.HR.com"
      expect marked_afresh(email) == email
    }
  }

  for link in [
    "ที่.com/HR", "www.ที่/HR", "हिंदी.com/HR", "हिंदी@HR", "مَ.com/HR", unicode.nfd("が.jp/HR"),
  ] {
    expect marked_afresh(link) == link
  }
}

// The memo is read again for each of its spaces, so it's kept short.
type Picks = List<u8> where it.size <= 100

test "a no-break space never changes what's found" (picks: Picks) {
  scraps = [
    " ", " ", " ", "5", "30", ":", ".", "PM", "A.M.", "HR", "/", "a@b", "www.", "https://", "(",
    "<",
  ]
  memo = picks.map(at => Text(scraps[at % scraps.size])).join("")
  no_break = pick(no_break_spaces)
  for at, byte in memo.bytes {
    if byte != ' ' { continue }
    changed = "{memo[..at]}{no_break}{memo[at + 1..]}"
    expect marked_afresh(changed).replace(no_break, " ") == marked_afresh(memo)
  }
}
