// What the screens share.
import avatar { Avatar }
import icons { Icon }
import router
import widgets/dialog
import widgets/toasts
import widgets/tooltips
import ../../src/account
import ./sign_in { SignInAgain }

// Goes around every screen.
pub view Layout(children: view()) {
  <title>"Picture Rights"</title>
  if Server.session_ended { <SignInAgain/> }

  // An invisible screen keeps its typing and its scroll position.
  <div class.signed-out={Server.session_ended}>children()</div>
  <dialog.ConfirmDialog/>
  <toasts.ToastList/>
  <tooltips.Tooltips/>

  // The last title wins, and the screen's may be private.
  if Server.session_ended { <title>"Sign in again"</title> }
}

// Goes around the screens that need no account.
pub view Lobby(children: view()) in Layout { <Welcome>children()</Welcome> }

pub view Welcome(children: view()) {
  <div class="lobby">
    <aside>
      <p class="brand"><Icon name={icons.aperture}/>"Picture Rights"</p>
      <p class="pitch">"Know which rights are free, to the day."</p>
      <p>
        "Pick a photograph, and ask for the territories, uses and dates that you need, exclusively or shared."
      </p>
    </aside>
    <main class="flow narrow">children()</main>
  </div>
}

// Goes around the screens of someone who is signed in.
pub view Shell(children: view()) in Layout {
  live me = await Server.account.me()
  live section =
    Text(router.segments().first() else if @me.is_photographer { "desk" } else { "pictures" })

  task live { await Server.follow_changes() }

  <div class="shell">
    <header>
      <a class="brand" href="/"><Icon name={icons.aperture}/>"Picture Rights"</a>
      <nav>
        if @me.is_photographer {
          <a href="/" aria-current={if @section == "desk" { "page" }}>
            <Icon name={icons.inbox}/>"Desk"
          </a>
        }
        <a href="/pictures" aria-current={if @section == "pictures" { "page" }}>
          <Icon name={icons.images}/>"Pictures"
        </a>
        <a href="/requests" aria-current={if @section == "requests" { "page" }}>
          <Icon name={icons.scissors}/>"Requests"
        </a>
        <a href="/licenses" aria-current={if @section == "licenses" { "page" }}>
          <Icon name={icons.scroll_text}/>"Licenses"
        </a>
        if @me.is_photographer {
          <a href="/people" aria-current={if @section == "people" { "page" }}>
            <Icon name={icons.users}/>"People"
          </a>
        }
      </nav>
      <div class="row">
        <a class="account" href="/account" aria-label="Your account">
          <Avatar name={@me.name}/>
          <span class="wide-only">{@me.name}</span>
        </a>
        // This waits for unfinished saves itself, and holds even if the tab is closed meanwhile.
        <button class="ghost small" on.click={Server.sign_out("/")}>"Sign out"</button>
      </div>
    </header>
    <main class="flow">children()</main>
  </div>
}

// An input and its label. If what's typed is refused, Stet puts the reason after the label, inside
// the div.
pub view Field(label: Str, ...input) {<div><label>{label} <input .../></label></div>}

// A box where the photographer writes to a client. Nothing can keep another holder's name out of
// it, so it reminds her.
pub view MessageField(client: Str, ...textarea) {
  <label>
    "Message"
    <textarea aria-label="Message" ...></textarea>
    <small>"{client} will read this, so don't name another client."</small>
  </label>
}

pub view Empty(title: Str, children: view()) {
  <div class="empty"><h3>{title}</h3><p>children()</p></div>
}
