// Until a memo is pasted, the reader is shown the letters that are likeliest to mislead.
import /share/meanings { Meaning }
import ./margin { Meanings }
import ./reading { Index }
import ./resolving { without_repeats }

const most_shown = 6

// Those with the most meanings come first.
fn most_ambiguous(index: Index) -> List<List<Meaning>> {
  var groups = index.values().filter(group => without_repeats(group).size > 1)
  groups.sort_by(group => (-Int(without_repeats(group).size), group[0].letters[..]))
  groups.truncate(most_shown)
  groups
}

pub view FalseFriends(index: Index) {
  live groups = most_ambiguous(index)

  if @groups.is_empty() { return }

  <h2>"Letters to watch out for"</h2>
  <ul class="tiles">
    for group in @groups key group[0].id {
      <li class="card stack tight false-friend">
        <a class="letters" href="/dictionary/{group[0].letters}">{group[0].letters}</a>
        <Meanings all={group}/>
      </li>
    }
  </ul>
}
