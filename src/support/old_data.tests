// Starts the server on data that an earlier release saved. Each folder of test/old_data has a set.
import server/scenarios { TestClient, anonymous, checkpoint }
import ../main { play_with }
import ../reset
import ./accounts { mailed_code, signed_in }

const empty_meanings = embed "../../test/old_data/empty_meanings/"
const marked_letters = embed "../../test/old_data/marked_letters/"

// Fay edits Finance, which has "-" approved for AR. Ann has suggested "-" for GL there. That
// release kept no record of imports.
pub fn play_on_old_empty_meanings(scene: fn()) { play_on(empty_meanings, scene) }

// Fay edits Finance, which has PO approved as "Purchase order". It also has "Postal order" with
// U+FE0F before the PO, and one each with 🅿️, 1️⃣ and two Thai marks.
pub fn play_on_old_marked_letters(scene: fn()) { play_on(marked_letters, scene) }

fn play_on(files: [(Str, [u8])], scene: fn()) {
  paths = files.map(file => "data/{file.0}")
  play_with([], files: List.filled_by(files.size, i => (paths[i][..], files[i].1)), scene)
}

// A scene can't check a password that was saved outside it, so they choose a new one.
pub fn returning(name: Str) -> TestClient {
  since = checkpoint()
  anonymous().send(Server.reset.send_link("{name}@example.com"))
  anonymous().send(Server.reset.set_password(mailed_code(name, since), "a-password"))
  signed_in(name)
}
