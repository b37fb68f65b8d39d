// The frame around the screens that need an account.
import avatar { Avatar }
import icons { Icon }
import router
import widgets/dialog
import widgets/menus
import widgets/toasts
import widgets/tooltips
import ../../src/account
import ../../src/departments
import ../../src/review
import ./layout { Layout }
import ./suggest_dialog { SuggestDialog }

pub view Shell(children: view()) in Layout {
  live me = await Server.account.me()
  live waiting_count = await Server.review.waiting_count()
  live all_departments = await Server.departments.list()

  task live { await Server.follow_changes() }

  <div class="shell">
    <header>
      <a class="brand" href="/"><Icon name={icons.book_a}/>"Which Acronym Is That"</a>
      <nav>
        <a href="/" aria-current={current("")}><Icon name={icons.file_text}/>"Read"</a>
        <a href="/dictionary" aria-current={current("dictionary")}>
          <Icon name={icons.book_open}/>"Dictionary"
        </a>
        <a href="/suggestions" aria-current={current("suggestions")}>
          <Icon name={icons.lightbulb}/>"Suggestions"
        </a>
        if @me.is_editor or @me.is_admin {
          <a href="/review" aria-current={current("review")}>
            <Icon name={icons.stamp}/>"Review"
            if @waiting_count > 0 { <span class="badge warning">"{@waiting_count}"</span> }
          </a>
        }
        <a href="/departments" aria-current={current("departments")}>
          <Icon name={icons.building}/>"Departments"
        </a>
      </nav>
      <div class="row"><AccountMenu name={@me.name} is_admin={@me.is_admin}/></div>
    </header>
    <main class="flow">children()</main>
  </div>
  <SuggestDialog choices={@all_departments}/>
  <dialog.ConfirmDialog/>
  <toasts.ToastList/>
  <tooltips.Tooltips/>
}

fn current(section: Str) -> Literal? {
  if (router.segments().first() else "") == section { "page" } else { none }
}

view AccountMenu(name: Str, is_admin: Bool) {
  <menus.Menu aria-label="Account" class="ghost">
    view label() { <Avatar name={name}/><Icon name={icons.chevron_down}/> }
    <menus.MenuLink href="/account">"Your account"</menus.MenuLink>
    if is_admin { <menus.MenuLink href="/people">"People"</menus.MenuLink> }
    <menus.MenuItem on.click={Server.sign_out("/")}>"Sign out"</menus.MenuItem>
  </menus.Menu>
}
