// What the screens share.
import avatar { Avatar }
import icons { Icon }
import router
import widgets/dialog
import widgets/menus
import widgets/toasts
import ../../src/account { Profile }
import ../../src/desk
import ./amend_form { AmendDialog }
import ./sign_in { SignInAgain }

// Goes around every screen.
pub view Layout(children: view()) {
  <title>"Sprint Records"</title>
  if Server.session_ended { <SignInAgain/> }

  // An invisible screen keeps its typing and its scroll position.
  <div class.signed-out={Server.session_ended}>
    children()
    <AmendDialog/>
  </div>
  <dialog.ConfirmDialog/>
  <toasts.ToastList/>

  // The last title wins, and the screen's may be private.
  if Server.session_ended { <title>"Sign in again"</title> }
}

// The bar along the top, which offers each person the screens that they can use.
pub view Shell(children: view()) in Layout {
  live me = await Server.account.me()

  task live { await Server.follow_changes() }

  <div class="shell">
    <header>
      <Brand/>
      <nav>
        <NavLink section="records" href="/"><Icon name={icons.trophy}/>"Board"</NavLink>
        <NavLink section="times" href="/times"><Icon name={icons.list_ordered}/>"Times"</NavLink>
        if @me is not none {
          <NavLink section="runners" href="/runners"><Icon name={icons.users}/>"Runners"</NavLink>
          <NavLink section="submit" href="/submit"><Icon name={icons.timer}/>"Submit"</NavLink>
        }
        if @me?.role is some(:official | :admin) { <DeskLink/> }
        <NavLink section="rules" href="/rules"><Icon name={icons.scale}/>"Rules"</NavLink>
      </nav>
      <div class="row">
        if @me is some(me) {
          <AccountMenu me={me}/>
        } else {
          <a class="button" href="/sign-in">"Staff sign-in"</a>
        }
      </div>
    </header>
    <main class="flow">children()</main>
  </div>
}

pub view Brand() {
  <a class="brand" href="/"><Icon name={icons.zap}/>"Sprint Records"</a>
}

view NavLink(section: Str, children: view(), ...a) {
  <a aria-current={if (router.segments().first() else "records") == section { "page" }} ...>
    children()
  </a>
}

view DeskLink() {
  live count = Server.desk.count()

  <NavLink section="desk" href="/desk">
    <Icon name={icons.gavel}/>
    <span>
      "Desk"
      if @count is some(count) and count > 0 { <span class="count">"{count}"</span> }
    </span>
  </NavLink>
}

view AccountMenu(me: Profile) {
  <menus.Menu aria-label="Account menu" class="ghost">
    view label() {
      <Avatar name={me.name}/>
      <span class="account-name">{me.name}</span>
    }
    <menus.MenuLink href="/account">"Your account"</menus.MenuLink>
    if me.role is :admin { <menus.MenuLink href="/people">"People"</menus.MenuLink> }
    <menus.MenuItem on.click={Server.sign_out("/")}>"Sign out"</menus.MenuItem>
  </menus.Menu>
}

// An input and its label. If what's typed is refused, Stet puts the reason after the label, inside
// the div.
pub view Field(label: Str, ...input) {<div><label>{label} <input .../></label></div>}
