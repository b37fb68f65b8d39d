// Until a memo is pasted, the reader is shown the letters that are likeliest to mislead.
import ./margin { Senses }
import ./reading { Index }
import ./resolving { Sense, senses_of }

const most_shown = 6
const most_named = 5

data FalseFriend { key letters: Text, named: List<Sense>, unnamed: Int }

// Those with the most meanings come first.
fn most_ambiguous(index: Index) -> List<FalseFriend> {
  var groups = index.map((_, all) => senses_of(all)).filter(senses => senses.size > 1)
  groups.sort_by(senses => (-Int(senses.size), senses[0][0].letters[..]))
  groups.truncate(most_shown)
  groups.map(senses => {
    named = senses[..min(senses.size, most_named)]
    FalseFriend { letters: senses[0][0].letters, named, unnamed: senses.size - named.size }
  })
}

pub view FalseFriends(index: Index) {
  live friends = most_ambiguous(index)

  if @friends.is_empty() { return }

  <h2>"Letters to watch out for"</h2>
  <ul class="tiles">
    for friend in @friends {
      <li class="card stack tight false-friend">
        <a class="letters" href="/dictionary/{friend.letters}">{friend.letters}</a>
        <Senses senses={friend.named}/>
        if friend.unnamed > 0 {
          <p class="muted">"and {friend.unnamed.with_commas()} more"</p>
        }
      </li>
    }
  </ul>
}
