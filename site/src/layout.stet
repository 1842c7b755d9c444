// The frame that the screens share.
import avatar { Avatar }
import icons { Icon }
import router
import widgets/dialog
import widgets/menus
import widgets/toasts
import ../../src/account
import ./sign_in { SignInAgain, SignInButton }

// Goes around every screen, including the error page.
pub view Layout(children: view()) {
  <title>"Everything Goes by Friday"</title>
  if Server.session_ended { <SignInAgain/> }

  // An invisible screen keeps its typing and its scroll position.
  <div class.signed-out={Server.session_ended}>children()</div>
  <dialog.ConfirmDialog/>
  <toasts.ToastList/>

  // The last title wins, and the screen's may be private.
  if Server.session_ended { <title>"Sign in again"</title> }
}

pub view Shell(children: view()) in Layout {
  live my_name = await Server.account.my_name()

  // This brings other people's purchases, and the new prices at midnight.
  task live { await Server.follow_changes() }

  <div class="shell">
    <header>
      <Brand/>
      if @my_name is some(name) {
        <Sections/>
        <div class="row"><AccountMenu name={name}/></div>
      } else {
        <div class="row end"><SignInButton>"Sign in or join"</SignInButton></div>
      }
    </header>
    children()
  </div>
}

pub view Wide(children: view()) in Shell { <main class="flow">children()</main> }
pub view Narrow(children: view()) in Shell { <main class="flow narrow">children()</main> }

view Brand() {
  <a class="brand" href="/"><Icon name={icons.truck}/>"Everything Goes by Friday"</a>
}

view Sections() {
  live section = router.segments().first() else ""

  <nav>
    <a href="/" aria-current={if @section is "" | "sales" | "items" { "page" }}>
      <Icon name={icons.tag}/>"Sales"
    </a>
    <a href="/finds" aria-current={if @section == "finds" { "page" }}>
      <Icon name={icons.shopping_bag}/>"Your finds"
    </a>
    <a href="/selling" aria-current={if @section is "selling" | "new-sale" { "page" }}>
      <Icon name={icons.package_open}/>"Selling"
    </a>
  </nav>
}

view AccountMenu(name: Str) {
  <menus.Menu class="ghost" aria-label="Account menu">
    view label() {
      <Avatar name={name}/> <span class="wide-only">{name}</span>
    }
    <menus.MenuLink href="/account">"Your account"</menus.MenuLink>
    <menus.MenuItem on.click={Server.sign_out("/")}>"Sign out"</menus.MenuItem>
  </menus.Menu>
}

// An input and its label. If what's typed is refused, Stet puts the reason after the label, inside
// the div.
pub view Field(label: Str, ...input) {<div><label>{label} <input .../></label></div>}

pub view LongField(label: Str, hint: Str, ...textarea) {
  <div>
    <label>
      {label}
      <textarea rows="3" aria-label={label} aria-description={hint} ...></textarea>
      <small>{hint}</small>
    </label>
  </div>
}
