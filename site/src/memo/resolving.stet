// Decides what one acronym means in a memo. Each function here is given that acronym's meanings.
import /share/meanings { Meaning, Scope, meaning_key }

// Where the reader says that a memo came from.
pub type Origin = from(Scope) | unsure

pub fn Origin.scope(self) -> Scope? {
  if self is :from(scope) { scope } else { none }
}

// Returns all the meanings that have the best right to apply. Nothing ever breaks a tie.
pub fn entitled(all: [Meaning], origin: Origin) -> List<Meaning> {
  claim every meaning in result { all.has(meaning) }
  claim if origin is :unsure { result == all }
  claim if origin is :from(scope) {
    every meaning in all {
      result.has(meaning)
        == (meaning.scope == scope
          or (meaning.scope is :company and every other in all { other.scope != scope }))
    }
  }

  // No meaning is ever shown without its equals.
  claim every shown in result {
    every rival in all { rival.scope != shown.scope or result.has(rival) }
  }

  :from(writer) = origin else return all
  closest = if all.any(meaning => meaning.scope == writer) { writer } else { Scope.company }
  all.filter(meaning => meaning.scope == closest)
}

// Returns what the reader's department would take the letters for, where the memo doesn't mean
// that.
pub fn clashes(all: [Meaning], origin: Origin, own: Scope) -> List<Meaning> {
  spec familiar = entitled(all, :from(own))
  spec shown = entitled(all, origin)
  claim every meaning in result { familiar.has(meaning) }
  claim every meaning in familiar {
    result.has(meaning) == every other in shown {
      meaning_key(other.expansion) != meaning_key(meaning.expansion)
    }
  }

  // Nobody is warned about their own department's memo.
  claim if origin == :from(own) { result.is_empty() }

  meant = entitled(all, origin)
  entitled(all, :from(own)).filter(meaning => not meant.any(other => are_alike(other, meaning)))
}

// Keeps one of each meaning that several departments share.
pub fn without_repeats(all: [Meaning]) -> List<Meaning> {
  claim every meaning in result { all.has(meaning) }
  claim every meaning in all {
    any kept in result {
      meaning_key(kept.expansion) == meaning_key(meaning.expansion)
    }
  }

  var different = List<Meaning>()
  for meaning in all {
    if not different.any(kept => are_alike(kept, meaning)) { different.push(meaning) }
  }

  different
}

pub fn are_alike(a: Meaning, b: Meaning) -> Bool {
  meaning_key(a.expansion) == meaning_key(b.expansion)
}

// All that a reader is told about one acronym. `hints` has other departments' meanings, if none
// applies.
pub data Finding {
  letters: Text,
  applies: List<Meaning>,
  clashes: List<Meaning>,
  hints: List<Meaning>,
}

// `own` is the reader's department, if they've chosen one.
pub fn resolve(letters: Str, all: [Meaning], origin: Origin, own: Scope?) -> Finding {
  claim result.applies == entitled(all, origin)
  claim if own is some(scope) { result.clashes == clashes(all, origin, scope) }

  var finding = Finding { letters, applies: entitled(all, origin), clashes: [], hints: [] }
  if own is some(scope) { finding.clashes = clashes(all, origin, scope) }
  if finding.applies.is_empty() { finding.hints = all }
  finding
}

pub type Outcome = unexplained | clear | tied

pub fn Finding.outcome(self) -> Outcome {
  claim (result is :unexplained) == @applies.is_empty()

  // A tie is never passed off as one meaning.
  claim if result is :clear {
    every a in @applies {
      every b in @applies { meaning_key(a.expansion) == meaning_key(b.expansion) }
    }
  }

  match without_repeats(@applies).size {
    0 => :unexplained
    1 => :clear
    else => :tied
  }
}

// The words that go into the memo.
pub fn Finding.spelled_out(self) -> Text? {
  words = without_repeats(@applies).map(meaning => meaning.expansion).join(" or ")
  match @outcome() {
    :unexplained => none
    :clear => words
    :tied => "either {words}"
  }
}
