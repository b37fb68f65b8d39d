// The first screen, which fetches all that's needed to explain a memo.
import ../../src/account
import ../../src/departments
import ../../src/dictionary
import ./account_screen { OwnDepartmentForm }
import ./memo/reader { MemoReader }
import ./shell { Shell }

view ReadScreen() at "/" in Shell {
  live me = await Server.account.me()
  live choices = await Server.departments.list()
  live glossary = await Server.dictionary.glossary()

  // This isn't awaited, so a memo can be read even if there are too many suggestions to send.
  live awaited = Server.dictionary.awaited()
  live own = @choices.first_where(department => department.id == @me.department_id)

  <title>"Read a memo"</title>
  <hgroup>
    <h1>"What did they mean by that?"</h1>
    <p>
      "Paste a memo, and read it as the department that wrote it would."
      if @own is some(own) { " You’re in " <a href="/account">{own.name}</a> "." }
    </p>
  </hgroup>
  if @choices.is_empty() and @me.is_admin {
    <p class="prompt"><a href="/departments">"Start by adding your company’s departments."</a></p>
  } else if @own is none and not @choices.is_empty() {
    <div class="prompt">
      <p>
        <strong>"Which department are you in?"</strong>
        " You’ll be warned when a memo uses your letters differently."
      </p>
      <OwnDepartmentForm me={@me} choices={@choices}/>
    </div>
  }
  <MemoReader glossary={@glossary} awaited={@awaited} choices={@choices} own={@own}/>
}
