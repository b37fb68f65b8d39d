// Until a memo is pasted, the reader is shown the letters that are likeliest to mislead.
import /share/shortlist { Shortlist }
import ./margin { Senses }
import ./reading { Index }
import ./resolving { Sense, senses_of }

const most_shown = 6
const most_named = 5

data FalseFriend { key letters: Text, senses: Shortlist<Sense> }

// Those with the most meanings come first. Each has its letters as its first meaning spells them.
fn most_ambiguous(index: Index) -> List<FalseFriend> {
  var friends = List<FalseFriend>()
  for _, all in index {
    var senses = senses_of(all)
    total = senses.size
    if total < 2 { continue }
    senses.truncate(most_named)
    friends.push(FalseFriend { letters: all[0].letters, senses: shortlist.of(senses, total) })
  }

  friends.sort_by(friend => (-friend.senses.total(), friend.letters[..]))
  friends.truncate(most_shown)
  friends
}

pub view FalseFriends(index: Index) {
  live friends = most_ambiguous(index)

  if @friends.is_empty() { return }

  <h2>"Letters to watch out for"</h2>
  <ul class="tiles">
    for friend in @friends {
      <li class="card stack tight false-friend">
        <a class="letters" href="/dictionary/{friend.letters}">{friend.letters}</a>
        <Senses senses={friend.senses.named}/>
        if friend.senses.unnamed > 0 {
          <p class="muted">"and {friend.senses.unnamed.with_commas()} more"</p>
        }
      </li>
    }
  </ul>
}
