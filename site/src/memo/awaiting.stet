// Decides which of a memo's unexplained acronyms would be explained if a suggestion were approved.
import /share/letters { key_of }
import /share/meanings { Meaning, Scope }
import /src/dictionary { Awaited }
import ./reading { Index, Reading }
import ./resolving { Origin, entitled }
import ./scanning { mentions_in }

table would_apply(scope: Scope, origin: Origin) -> Bool {
  :company | _             => true
  _        | :unsure       => true
  _        | :from(writer) => scope == writer
}

// Nobody is told to wait for a meaning that the memo wouldn't get, nor left unaware of one that it
// would.
pub proof fn applies_once_approved(all: [Meaning], origin: Origin) {
  claim entitled(all, origin).is_empty()
    == every meaning in all { not would_apply(meaning.scope, origin) }
}

// `waiting` has the keys of the suggestions that would apply, and `known` has the dictionary's too.
pub data Prospects { waiting: Set<Text>, known: Set<Text> }

pub fn prospects_for(origin: Origin, awaited: Awaited, index: Index) -> Prospects {
  claim every key: Text {
    result.waiting.has(key)
      == any scope, keys in awaited { would_apply(scope, origin) and keys.has(key) }
  }

  var waiting = Set<Text>()
  for scope, keys in awaited {
    if not would_apply(scope, origin) { continue }
    for key in keys { waiting.add(key) }
  }

  var known = copy waiting
  for key, _ in index { known.add(key) }
  Prospects { waiting, known }
}

// Returns the keys of those acronyms. The suggestion may be for other letters, as one for CI/CD
// explains what's now read as CI and CD, but it has to cover every appearance.
pub fn Prospects.awaited_in(self, memo: Str, explained: Reading) -> Set<Text> {
  gaps = explained.findings.filter((_, finding) => finding.applies.is_empty()).keys()
  if gaps.is_empty() or @waiting.is_empty() { return Set() }

  later = keys_once_approved(memo, explained, @known)
  Set.of(gaps.filter(key => {
    @waiting.has(key)
      or (later.get(key) is some(keys) and keys.size == 1 and keys.any(it => @waiting.has(it)))
  }))
}

// For each acronym, what its appearances would be read as if the dictionary had `known`. That's one
// scan for all the suggestions, since one for each would let a flood freeze the reader's tab.
fn keys_once_approved(memo: Str, explained: Reading, known: Set<Text>) -> Map<Text, Set<Text>> {
  mentions = mentions_in(memo, known)
  var later = Map<Text, Set<Text>>(), next = 0, end = 0
  for piece in explained.pieces {
    start = end
    end += piece.text.size
    key = piece.acronym else continue
    while next < mentions.size and mentions[next].end < end { next += 1 }
    edit keys = later.get_or_insert(key, Set())
    if mentions.get(next) is some(around) and around.start <= start {
      keys.add(key_of(around.letters))
    } else {
      keys.add(key)
    }
  }

  later
}
