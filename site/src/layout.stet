// The frame around the screens.
import avatar { Avatar }
import icons { Icon }
import messages
import router
import widgets/dialog
import widgets/menus
import widgets/toasts
import ../../src/account
import ../../src/newcomers
import ./parts { other_language }
import ./sign_in { SignInAgain }

table Say       | text: Literal? {
  app_name      | `What Would Bring You Back`
  sign_in_again | `Sign in again`
  obstacles     | `Obstacles`
  people        | `Accounts`
  your_menu     | `Your menu`
  your_account  | `Your account`
  sign_out      | `Sign out`
  students      | `Students`
  your_reply    | `Your reply`
  newcomers     | `Newcomers`
  plan          | `Plan`
  replies       | `Replies`
}

Say is translated

// Goes around every screen, including the sign-in form.
pub view Layout(children: view()) {
  <title>{say(:app_name)}</title>
  if Server.session_ended { <SignInAgain/> }

  // An invisible screen keeps its typing and its scroll position.
  <div class.signed-out={Server.session_ended}>children()</div>
  <dialog.ConfirmDialog/>
  <toasts.ToastList/>

  // The last title wins, and the screen's may be private.
  if Server.session_ended { <title>{say(:sign_in_again)}</title> }
}

// Goes around the screens that need an account.
pub view Shell(children: view()) in Layout {
  live me = await Server.account.me()

  task live { await Server.follow_changes() }

  <div class="shell">
    <header>
      <a class="brand" href="/" aria-label={say(:app_name)}>
        <Icon name={icons.moon_star}/><span class="app-name">{say(:app_name)}</span>
      </a>
      if @me.role != :student { <StaffNav is_director={@me.role is :director}/> }
      <div class="row end"><AccountMenu me={@me}/></div>
    </header>
    children()
  </div>
}

view StaffNav(is_director: Bool) {
  live waiting = Server.newcomers.count()

  <nav>
    if is_director {
      <NavLink section="plan"><Icon name={icons.lightbulb}/>{say(:plan)}</NavLink>
      <NavLink section="replies"><Icon name={icons.list_checks}/>{say(:replies)}</NavLink>
      <NavLink section="obstacles"><Icon name={icons.construction}/>{say(:obstacles)}</NavLink>
    }
    <NavLink section="students"><Icon name={icons.users}/>{say(:students)}</NavLink>
    <NavLink section="newcomers">
      <Icon name={icons.user_check}/>{say(:newcomers)}
      if @waiting is some(count) and count > 0 { <span class="badge warning">"{count}"</span> }
    </NavLink>
  </nav>
}

view NavLink(section: Str, children: view()) {
  <a href="/{section}" aria-current={if router.segments().first() == section { "page" }}>
    children()
  </a>
}

view AccountMenu(me: account.Me) {
  <menus.Menu class="plain" aria-label={say(:your_menu)}>
    view label() { <Avatar name={me.name}/> }
    <menus.MenuLink href="/reply">{say(:your_reply)}</menus.MenuLink>
    <menus.MenuLink href="/account">{say(:your_account)}</menus.MenuLink>
    if me.role is :director {
      <menus.MenuLink href="/people">{say(:people)}</menus.MenuLink>
    }
    (language, link) = other_language()
    <menus.MenuLink href={link}>{language}</menus.MenuLink>
    <menus.MenuItem on.click={Server.sign_out("/")}>{say(:sign_out)}</menus.MenuItem>
  </menus.Menu>
}
