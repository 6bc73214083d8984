// What the screens share.
import avatar { Avatar }
import icons { Icon }
import router
import widgets/dialog
import widgets/menus
import widgets/toasts
import ../../src/account { Me }
import ./sign_in { SignInAgain }

view Layout(children: view()) {
  <title>"Summer Weeks, Winter Weeks"</title>
  if Server.session_ended { <SignInAgain/> }

  // An invisible screen keeps its typing and its scroll position.
  <div class.signed-out={Server.session_ended}>children()</div>
  <dialog.ConfirmDialog/>
  <toasts.ToastList/>

  // The last title wins, and the screen's may be private.
  if Server.session_ended { <title>"Sign in again"</title> }
}

// Goes around every screen.
pub view Shell(children: view()) in Layout {
  live me = await Server.account.me()

  task live { await Server.follow_changes() }

  // A new week begins without anyone changing anything.
  task follow_the_date {
    loop {
      await sleep(15m)
      Server.refresh()
    }
  }

  <div class="shell">
    <header>
      <a class="brand" href="/"><Icon name={icons.sun_snow}/>"Summer Weeks, Winter Weeks"</a>
      if @me is some(me) {
        <Sections is_manager={me.is_manager}/>
        <AccountMenu me={me}/>
      } else {
        <a class="button ghost end staff-link" href="/weeks">"Staff sign-in"</a>
      }
    </header>
    children()
  </div>
}

// Goes around a screen that's just a short form.
pub view FormLayout(children: view()) in Shell { <main class="flow narrow">children()</main> }

view Sections(is_manager: Bool) {
  <nav>
    <Section path="" label="Island"><Icon name={icons.house}/></Section>
    <Section path="weeks" label="Weeks"><Icon name={icons.calendar_days}/></Section>
    if is_manager {
      <Section path="people" label="People"><Icon name={icons.users}/></Section>
      <Section path="history" label="History"><Icon name={icons.scroll_text}/></Section>
      <Section path="practice" label="Practice"><Icon name={icons.settings}/></Section>
    } else {
      <Section path="my-weeks" label="My weeks"><Icon name={icons.luggage}/></Section>
    }
  </nav>
}

view Section(path: Str, label: Str, children: view()) {
  live is_current = (router.segments().first() else "") == path

  <a href="/{path}" aria-current={if @is_current { "page" }}>
    children() {label}
  </a>
}

view AccountMenu(me: Me) {
  <div class="row">
    <menus.Menu class="ghost" aria-label="Account">
      view label() {
        <Avatar name={me.name.strip_prefix("Dr ") else me.name}/>
        <span class="account-name">{me.name}</span>
      }
      <menus.MenuLink href="/account">"Your account"</menus.MenuLink>
      <menus.MenuItem on.click={Server.sign_out("/")}>"Sign out"</menus.MenuItem>
    </menus.Menu>
  </div>
}

// An input and its label. If what's typed is refused, Stet puts the reason after the label, inside
// the div.
pub view Field(label: Str, ...input) {<div><label>{label} <input .../></label></div>}
