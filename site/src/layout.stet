// What the screens share.
import avatar { Avatar }
import icons { Icon }
import locale
import router
import widgets/dialog
import widgets/toasts
import widgets/tooltips
import ../../src/account { Me }
import ./sign_in { SignInAgain }

// Goes around every screen.
pub view Layout(children: view()) {
  live me = await Server.account.me()

  // Shows what the team has done meanwhile, such as withdrawing a rendering that an agent has open.
  task live { await Server.follow_changes() }

  <title>"There and Back"</title>
  if Server.session_ended { <SignInAgain/> }

  // An invisible screen keeps its typing and its scroll position.
  <div class="shell" class.signed-out={Server.session_ended}>
    <header>
      <a class="brand" href="/"><Icon name={icons.repeat_2}/>"There and Back"</a>
      if @me is some(me) {
        <MemberBar me={me}/>
      } else {
        <div class="row end"><a href="/work">"Team sign-in"</a></div>
      }
    </header>
    <main class="flow">children()</main>
  </div>
  <dialog.ConfirmDialog/>
  <toasts.ToastList/>
  <tooltips.Tooltips/>

  // The last title wins, and the screen's may be private.
  if Server.session_ended { <title>"Sign in again"</title> }
}

view MemberBar(me: Me) {
  <nav>
    if me.role is :checker {
      <NavLink to="/check"><Icon name={icons.undo_2}/>"Check"</NavLink>
    }
    if me.role is :translator {
      <NavLink to="/translate"><Icon name={icons.pen_line}/>"Translate"</NavLink>
    }
    if me.role.is_editor() {
      <NavLink to="/phrases"><Icon name={icons.list_checks}/>"Phrases"</NavLink>
      <NavLink to="/review"><Icon name={icons.columns_2}/>"Review"</NavLink>
      <NavLink to="/languages"><Icon name={icons.languages}/>"Languages"</NavLink>
      <NavLink to="/people"><Icon name={icons.users}/>"People"</NavLink>
    }
    <NavLink to="/"><Icon name={icons.book_open}/>"Phrasebook"</NavLink>
  </nav>
  <div class="row">
    <a href="/account" aria-label="Your account" class="account"><Avatar name={me.name}/></a>
    <button class="ghost small" on.click={Server.sign_out("/work")}>"Sign out"</button>
  </div>
}

view NavLink(to: Href, children: view()) {
  <a href={to} aria-current={if "{to}" == "/{router.segments().first() else ""}" { "page" }}>
    children()
  </a>
}

// A screen's title, with a line under it and any buttons beside it.
pub view Heading(title: Str, children: view(), buttons: view()) {
  <title>"{title} · There and Back"</title>
  <header>
    <hgroup><h1>{title}</h1><p>children()</p></hgroup>
    buttons()
  </header>
}

pub view OwnLanguages(me: Me) {
  if me.languages.is_empty() {
    "You have no languages yet. Ask an editor to add yours."
  } else {
    "You work in {locale.list(me.languages)}."
  }
}

// An input and its label. If what's typed is refused, Stet puts the reason after the label, inside
// the div.
pub view Field(label: Str, ...input) {<div><label>{label} <input .../></label></div>}
