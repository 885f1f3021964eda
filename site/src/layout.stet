// The frame that goes around every screen.
import avatar { Avatar }
import icons { Icon }
import router
import widgets/dialog
import widgets/menus
import widgets/toasts
import ../../src/account { Me }
import ./sign_in { SignInAgain }

view Layout(children: view()) {
  <title>"The Members' Question Paper"</title>
  if Server.session_ended { <SignInAgain/> }

  // An invisible screen keeps its typing and its scroll position.
  <div class.signed-out={Server.session_ended}>children()</div>
  <dialog.ConfirmDialog/>
  <toasts.ToastList/>

  // The last title wins, and the screen's may be private.
  if Server.session_ended { <title>"Sign in again"</title> }
}

pub view Shell(children: view()) in Layout {
  live me = await Server.account.me()

  task live { await Server.follow_changes() }

  <div class="shell">
    <header>
      <a class="brand" href="/"><Icon name={icons.landmark}/>"Question Paper"</a>
      <nav>
        <NavLink href="/" section={none}><Icon name={icons.scroll_text}/>"Latest"</NavLink>
        <NavLink href="/papers" section="papers"><Icon name={icons.library}/>"Archive"</NavLink>
        <NavLink href="/written" section="written"><Icon name={icons.mail}/>"Written"</NavLink>
        <NavLink href="/turns" section="turns"><Icon name={icons.scale}/>"Turns"</NavLink>
        if @me?.role == :member {
          <NavLink href="/questions" section="questions">
            <Icon name={icons.pen_line}/>"My questions"
          </NavLink>
        }
        if @me?.role == :clerk {
          <NavLink href="/sittings" section="sittings">
            <Icon name={icons.calendar_days}/>"Sittings"
          </NavLink>
          <NavLink href="/pool" section="pool"><Icon name={icons.inbox}/>"Pool"</NavLink>
        }
      </nav>
      <div class="row">
        if @me is some(me) {
          <AccountMenu me={me}/>
        } else {
          <a class="button" href="/sign-in">"Member sign-in"</a>
        }
      </div>
    </header>
    <main class="flow">children()</main>
  </div>
}

// `section` is the first part of the addresses at which the link is the current one.
view NavLink(href: Href, section: Str?, children: view()) {
  <a href={href} aria-current={if router.segments().first() == section { "page" }}>
    children()
  </a>
}

view AccountMenu(me: Me) {
  <menus.Menu class="ghost" aria-label="Account">
    view label() {
      <Avatar name={me.name}/>
      <span class="wide-only">{me.name}</span>
      <Icon name={icons.chevron_down}/>
    }
    if me.role is :clerk {
      <menus.MenuLink href="/people">"People"</menus.MenuLink>
      <menus.MenuLink href="/ministers">"Ministers"</menus.MenuLink>
    }
    <menus.MenuLink href="/account">"Your password"</menus.MenuLink>
    <menus.MenuItem on.click={Server.sign_out("/")}>"Sign out"</menus.MenuItem>
  </menus.Menu>
}

// An input and its label. If what's typed is refused, Stet puts the reason after the label, inside
// the div.
pub view Field(label: Str, ...input) {<div><label>{label} <input .../></label></div>}

// A dialog that holds a form. A click outside doesn't close it, since that would hide the typing.
pub view FormDialog(title: Str, on.close, children: view()) {
  <dialog.AlertDialog class="form-dialog" aria-label={title} on.close={on.close()}>
    <h2>{title}</h2>
    children()
  </dialog.AlertDialog>
}

pub view FormButtons(submit: Str, on.cancel) {
  <footer>
    <button class="primary">{submit}</button>
    <button type="button" on.click={on.cancel()}>"Cancel"</button>
  </footer>
}
