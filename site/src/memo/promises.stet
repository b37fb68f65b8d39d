// What a reader can rely on, all the way from the approved meanings to the text that's copied.
// These would notice two steps that each keep their own claims, and yet don't fit together.
// Nothing here runs.
part of reading

import /share/meanings { meaning_key }
import ./resolving { clashes, entitled }

// The spec's rule, for a whole dictionary. It mustn't call the code that it judges.
spec fn is_entitled(meaning: Meaning, key: Str, all: [Meaning], origin: Origin) -> Bool {
  if not all.has(meaning) or key_of(meaning.letters) != key { return false }
  :from(writer) = origin else return true
  has_own = any other in all { key_of(other.letters) == key and other.scope == writer }
  meaning.scope == writer or (meaning.scope is :company and not has_own)
}

// Takes the same three steps as the page does.
pub fn read_through(memo: Str, all: [Meaning], origin: Origin, own: Scope?) -> (Reading, Text) {
  // An acronym gets every meaning that's entitled to apply, and no other.
  claim every key, finding in result.0.findings { applies_rightly(finding, key, all, origin) }

  // Each of those can be read in the text, so no tie is ever settled in silence.
  claim every _, finding in result.0.findings { tells_all(result.1.bytes, finding) }

  // A reader is warned of just what their department would take the letters for, and isn't meant.
  claim every key, finding in result.0.findings { warns_rightly(finding, key, all, own) }

  index = index_of(all)
  explained = explain(memo, index, origin, own)
  prove every key, finding in explained.findings {
    applies_rightly(finding, key, all, origin) and warns_rightly(finding, key, all, own)
  } by {
    resolved_by_the_rule(finding, meanings_of(index, key), key, all, origin, own)
  }

  text = explained.as_text()
  prove every key, finding in explained.findings { tells_all(text.bytes, finding) } by {
    has_first_appearance(explained.pieces, key)
  }

  (explained, text)
}

spec fn applies_rightly(finding: Finding, key: Str, all: [Meaning], origin: Origin) -> Bool {
  every meaning: Meaning {
    finding.applies.has(meaning) == is_entitled(meaning, key, all, origin)
  }
}

spec fn warns_rightly(finding: Finding, key: Str, all: [Meaning], own: Scope?) -> Bool {
  scope = own else return finding.clashes.is_empty()
  every meaning: Meaning {
    finding.clashes.has(meaning)
      == (is_entitled(meaning, key, all, :from(scope)) and every meant in finding.applies {
        meaning_key(meant.expansion) != meaning_key(meaning.expansion)
      })
  }
}

spec fn is_group(group: [Meaning], key: Str, all: [Meaning]) -> Bool {
  every meaning: Meaning {
    group.has(meaning) == (all.has(meaning) and key_of(meaning.letters) == key)
  }
}

proof fn entitled_by_the_rule(group: [Meaning], key: Str, all: [Meaning], origin: Origin) {
  require is_group(group, key, all)

  claim every meaning: Meaning {
    entitled(group, origin).has(meaning) == is_entitled(meaning, key, all, origin)
  }
}

proof fn resolved_by_the_rule(
  finding: Finding,
  group: [Meaning],
  key: Str,
  all: [Meaning],
  origin: Origin,
  own: Scope?,
) {
  require is_group(group, key, all)
  require finding.applies == entitled(group, origin)
  require if own is some(scope) {
    finding.clashes == clashes(group, origin, scope)
  } else {
    finding.clashes.is_empty()
  }

  claim applies_rightly(finding, key, all, origin)
  claim warns_rightly(finding, key, all, own)

  entitled_by_the_rule(group, key, all, origin)
  if own is some(scope) {
    entitled_by_the_rule(group, key, all, :from(scope))
    prove every meaning in finding.clashes { is_entitled(meaning, key, all, :from(scope)) }
    prove warns_rightly(finding, key, all, some(scope))
  }
}

proof fn has_first_appearance(pieces: [Piece], key: Text) {
  require are_firsts_marked(pieces)
  require any piece in pieces { piece.acronym == key }

  claim any piece in pieces { piece.acronym == key and piece.is_first }
}
