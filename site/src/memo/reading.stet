// Explains a whole memo.
part promises

import /share/letters { key_of }
import /share/meanings { Meaning, Scope }
import ./resolving { Finding, Origin, resolve, tells_all }
import ./scanning { Mention, mentions_in }

// The approved meanings, by their letters' key.
pub type Index = Map<Text, List<Meaning>>

pub fn index_of(all: [Meaning]) -> Index {
  // Each acronym has all of its meanings, in order, and no others. So a tie keeps both sides.
  claim every key: Text {
    meanings_of(result, key) == all.filter(meaning => key_of(meaning.letters) == key)
  }

  // Letters are only taken to be in the dictionary if they have a meaning.
  claim every _, meanings in result { not meanings.is_empty() }

  var index = Index()
  for meaning in all {
    index.get_or_insert(key_of(meaning.letters), []).push(meaning)
  }

  index
}

fn meanings_of(index: Index, key: Str) -> List<Meaning> { index.get(key) else [] }

// A stretch of the memo. If it's an acronym, `acronym` is its key.
pub data Piece { text: Text, acronym: Text? = none, is_first: Bool = false }

// `findings` goes by key, in the order in which the acronyms first appear.
pub data Reading { pieces: List<Piece>, findings: Map<Text, Finding> }

pub fn explain(memo: Str, index: Index, origin: Origin, own: Scope?) -> Reading {
  // None of the memo is lost or changed, and just the first appearance of each acronym is marked.
  claim result.pieces.flat_map(piece => piece.text.bytes) == memo.bytes
  claim are_firsts_marked(result.pieces)

  // What's marked is just what the scan found. The scan itself is only tested.
  claim marks_just(result.pieces, memo, mentions_in(memo, Set.of(index.keys())))

  // Each is marked where it was found, and not where a link or a time has the same letters.
  claim are_in_place(result.pieces, mentions_in(memo, Set.of(index.keys())))

  // Every acronym that's marked in the memo has a finding, and there are no other findings.
  claim every key: Text {
    result.findings.has(key) == any piece in result.pieces { piece.acronym == key }
  }

  // Each acronym is resolved from its own meanings, for this writer and this reader.
  claim every acronym, finding in result.findings {
    key_of(finding.letters) == acronym
      and resolve(finding.letters, meanings_of(index, acronym), origin, own) returns _
      and finding == resolve(finding.letters, meanings_of(index, acronym), origin, own)
  }

  mentions = mentions_in(memo, Set.of(index.keys()))
  var findings = Map<Text, Finding>()
  for done, mention in mentions {
    invariant every known: Text {
      findings.has(known) == any i in 0..done { key_of(mentions[i].letters) == known }
    }

    key = key_of(mention.letters)
    if not findings.has(key) {
      findings[key] = resolve(mention.letters, meanings_of(index, key), origin, own)
    }
  }

  Reading { pieces: cut_up(memo, mentions), findings }
}

spec fn are_firsts_marked(pieces: [Piece]) -> Bool {
  every i in 0..pieces.size {
    pieces[i].is_first
      == (pieces[i].acronym is not none
        and every j in 0..i { pieces[j].acronym != pieces[i].acronym })
  }
}

spec fn marks_just(pieces: [Piece], memo: Str, mentions: [Mention]) -> Bool {
  marked = pieces.filter(piece => piece.acronym is not none)
  marked.size == mentions.size and every i, mention in mentions {
    marked[i].acronym == key_of(mention.letters)
      and 0 <= mention.start <= mention.end <= memo.size
      and marked[i].text.bytes == memo.bytes[mention.start..mention.end]
  }
}

// Before each acronym is a plain piece, which is as long as the gap since the last one.
spec fn are_in_place(pieces: [Piece], mentions: [Mention]) -> Bool {
  pieces.size == 2 * mentions.size + 1 and every i, mention in mentions {
    last_end = if i == 0 { 0 } else { mentions[i - 1].end }
    pieces[2 * i].text.size == mention.start - last_end
      and pieces[2 * i + 1].text.size == mention.end - mention.start
      and pieces[2 * i + 1].acronym is not none
  }
}

fn cut_up(memo: Str, mentions: [Mention]) -> List<Piece> {
  claim result.flat_map(piece => piece.text.bytes) == memo.bytes and are_firsts_marked(result)
  claim marks_just(result, memo, mentions)
  claim are_in_place(result, mentions)

  var pieces = List<Piece>(), seen = Set<Text>(), done = 0
  for mention in mentions {
    invariant every known: Text {
      seen.has(known) == any i in 0..pieces.size { pieces[i].acronym == known }
    }

    key = key_of(mention.letters)
    pieces.push(Piece { text: memo[done..mention.start] })
    pieces.push(Piece {
      text: memo[mention.start..mention.end],
      acronym: key,
      is_first: not seen.has(key),
    })

    seen.add(key)
    done = mention.end
  }

  pieces.push(Piece { text: memo[done..] })
  pieces
}

fn Reading.finding_for(self, piece: Piece) -> Finding? { @findings.get(try piece.acronym) }

// The memo with its acronyms spelled out, in the square brackets that mark an editor's insertion.
pub fn Reading.as_text(self) -> Text {
  // Each piece is kept, and nothing is added but the words after an acronym's first appearance.
  claim result.bytes == @pieces.flat_map(piece => piece.text.bytes + insertion(piece, @findings))

  // Every meaning that applies to such an acronym can be read.
  claim every piece in @pieces { is_told(result.bytes, piece, @findings) }

  var text = ""
  for done, piece in @pieces {
    invariant every i in 0..done { is_told(text.bytes, @pieces[i], @findings) }

    text.add(piece.text)
    if piece.is_first
        and @finding_for(piece) is some(finding)
        and finding.spelled_out() is some(words) {
      text.add(" [{words}]")
    }
  }

  text
}

spec fn insertion(piece: Piece, findings: Map<Text, Finding>) -> [u8] {
  finding = finding_at_first(piece, findings) else return []
  words = finding.spelled_out() else return []
  " [".bytes + words.bytes + "]".bytes
}

spec fn is_told(text: [u8], piece: Piece, findings: Map<Text, Finding>) -> Bool {
  finding = finding_at_first(piece, findings) else return true
  tells_all(text, finding)
}

spec fn finding_at_first(piece: Piece, findings: Map<Text, Finding>) -> Finding? {
  if piece.is_first and piece.acronym is some(key) { findings.get(key) } else { none }
}
