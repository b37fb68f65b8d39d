// Decides what one acronym means in a memo. Each function here is given that acronym's meanings.
import /share/meanings { Meaning, Scope, meaning_key }

// Where the reader says that a memo came from.
pub type Origin = from(Scope) | unsure

pub fn Origin.scope(self) -> Scope? {
  if self is :from(scope) { scope } else { none }
}

// Returns all the meanings that have the best right to apply. Nothing ever breaks a tie.
pub fn entitled(all: [Meaning], origin: Origin) -> List<Meaning> {
  claim every meaning in result { all.has(meaning) }
  claim if origin is :unsure { result == all }
  claim if origin is :from(scope) {
    every meaning in all {
      result.has(meaning)
        == (meaning.scope == scope
          or (meaning.scope is :company and every other in all { other.scope != scope }))
    }
  }

  // No meaning is ever shown without its equals.
  claim every shown in result {
    every rival in all { rival.scope != shown.scope or result.has(rival) }
  }

  :from(writer) = origin else return all
  closest = if all.any(meaning => meaning.scope == writer) { writer } else { Scope.company }
  all.filter(meaning => meaning.scope == closest)
}

// Returns what the reader's department would take the letters for, where the memo doesn't mean
// that.
pub fn clashes(all: [Meaning], origin: Origin, own: Scope) -> List<Meaning> {
  spec familiar = entitled(all, :from(own))
  spec shown = entitled(all, origin)
  claim every meaning in result { familiar.has(meaning) }
  claim every meaning in familiar {
    result.has(meaning) == every other in shown {
      meaning_key(other.expansion) != meaning_key(meaning.expansion)
    }
  }

  // Nobody is warned about their own department's memo.
  claim if origin == :from(own) { result.is_empty() }

  meant = Set.of(entitled(all, origin).map(meaning => meaning_key(meaning.expansion)))
  entitled(all, :from(own)).filter(meaning => not meant.has(meaning_key(meaning.expansion)))
}

// One meaning, however many departments have it. `expansion` is the first of their wordings.
pub data Sense { key expansion: Text, sharers: List<Meaning> }

// Groups the meanings that say the same, in the order in which they first appear. The memo's text,
// its notes and the cards all go by this, so they agree.
pub fn senses_of(all: [Meaning]) -> List<Sense> {
  claim every sense in result {
    any meaning in all { meaning.expansion == sense.expansion }
  }

  claim every meaning in all {
    any sense in result {
      meaning_key(sense.expansion) == meaning_key(meaning.expansion)
    }
  }

  claim every i in 0..result.size {
    every j in 0..i {
      meaning_key(result[i].expansion) != meaning_key(result[j].expansion)
    }
  }

  claim every sense in result {
    sense.sharers == all.filter(it => meaning_key(it.expansion) == meaning_key(sense.expansion))
  }

  var senses = List<Sense>(), places = Map<Text, Int>()
  for done, meaning in all {
    invariant every known, at in places {
      0 <= at < senses.size and meaning_key(senses[at].expansion) == known
    }

    invariant every at, sense in senses { places.get(meaning_key(sense.expansion)) == at }
    invariant every i in 0..done { places.has(meaning_key(all[i].expansion)) }
    invariant every sense in senses {
      sense.sharers
        == all[..done].filter(it => meaning_key(it.expansion) == meaning_key(sense.expansion))
    }

    key = meaning_key(meaning.expansion)
    if places.get(key) is some(at) {
      senses[at].sharers.push(meaning)
    } else {
      places[key] = senses.size
      senses.push(Sense { expansion: meaning.expansion, sharers: [meaning] })
    }
  }

  senses
}

// All that a reader is told about one acronym. `hints` has other departments' meanings, if none
// applies.
pub data Finding {
  letters: Text,
  applies: List<Meaning>,
  clashes: List<Meaning>,
  hints: List<Meaning>,
}

// `own` is the reader's department, if they've chosen one.
pub fn resolve(letters: Str, all: [Meaning], origin: Origin, own: Scope?) -> Finding {
  claim result.applies == entitled(all, origin)
  claim if own is some(scope) {
    clashes(all, origin, scope) returns _ and result.clashes == clashes(all, origin, scope)
  } else {
    result.clashes.is_empty()
  }

  claim if result.applies.is_empty() { result.hints == all } else { result.hints.is_empty() }

  var finding = Finding { letters, applies: entitled(all, origin), clashes: [], hints: [] }
  if own is some(scope) { finding.clashes = clashes(all, origin, scope) }
  if finding.applies.is_empty() { finding.hints = all }
  finding
}

pub type Outcome = unexplained | clear | tied

pub fn Finding.outcome(self) -> Outcome {
  claim (result is :unexplained) == @applies.is_empty()

  // A tie is never passed off as one meaning, nor one meaning as a tie.
  claim (result is :tied) == any a in @applies {
    any b in @applies { meaning_key(a.expansion) != meaning_key(b.expansion) }
  }

  match senses_of(@applies).size {
    0 => :unexplained
    1 => :clear
    else => :tied
  }
}

// The words that go into the memo.
pub fn Finding.spelled_out(self) -> Text? {
  claim (result is none) == @applies.is_empty()
  claim if @outcome() is :clear {
    any meaning in @applies { result == meaning.expansion }
  }

  claim if @outcome() is :tied {
    result is some(words)
      and words.bytes
        == "either ".bytes + senses_of(@applies).map(it => it.expansion.bytes).join(" or ")
  }

  // Whatever the wording, the reader can see every meaning that applies.
  claim if result is some(words) { tells_all(words.bytes, self) }

  senses = senses_of(@applies)
  words = senses.map(sense => sense.expansion).join(" or ")
  spec parts = senses.map(sense => sense.expansion.bytes)
  prove every i, sense in senses {
    words.contains(sense.expansion) and ("either ".bytes + words.bytes).contains(sense.expansion)
  } by {
    kept_by_join(parts, " or ", i)
  }

  match senses.size {
    0 => none
    1 => words
    else => "either {words}"
  }
}

// Whether the text has every meaning that applies. One that's shared needs only one of its
// wordings.
pub spec fn tells_all(text: [u8], finding: Finding) -> Bool {
  every meaning in finding.applies {
    any same in finding.applies {
      meaning_key(same.expansion) == meaning_key(meaning.expansion)
        and text.contains(same.expansion)
    }
  }
}

proof fn kept_by_join(parts: [[u8]], separator: [u8], at: Int) {
  require 0 <= at < parts.size

  claim parts.join(separator).contains(parts[at])

  last = parts.size - 1
  if at < last { kept_by_join(parts[..last], separator, at) }
}
