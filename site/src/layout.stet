// The frames that go around the screens.
import avatar { Avatar }
import drafts
import icons { Icon }
import router
import widgets/dialog
import widgets/toasts
import /src/account
import /src/proposals
import ./sign_in { SignInAgain }

// Goes around every screen.
pub view Layout(children: view()) {
  <title>"The Dive Signal Book"</title>
  if Server.session_ended { <SignInAgain/> }

  // An invisible screen keeps its typing and its scroll position.
  <div class.signed-out={Server.session_ended}>children()</div>

  // The last title wins, and the screen's may be private.
  if Server.session_ended { <title>"Sign in again"</title> }
}

// Goes around the screens that need no account.
pub view Doorway(children: view()) in Layout {
  <main class="flow narrow">children()</main>
}

// Goes around the screens that need an account. Its query turns away a page that's out of date.
pub view Shell(children: view()) in Layout {
  live me = await Server.account.profile()

  task live { await Server.follow_changes() }

  <div class="shell">
    <header class="dark">
      <a class="brand" href="/"><Icon name={icons.hand}/>"Dive Signal Book"</a>
      <nav>
        <a href="/" aria-current={current_in("")}><Icon name={icons.book_open}/>"Book"</a>
        <a href="/look-alikes" aria-current={current_in("look-alikes")}>
          <Icon name={icons.flashlight}/>"Look-alikes"
        </a>
        <a href="/briefings" aria-current={current_in("briefings")}>
          <Icon name={icons.clipboard_list}/>"Briefings"
        </a>
        if @me.is_guide {
          <a href="/review" aria-current={current_in("review")}>
            <Icon name={icons.stamp}/>"Review" <WaitingCount/>
          </a>
          <a href="/people" aria-current={current_in("people")}>
            <Icon name={icons.users}/>"People"
          </a>
        }
      </nav>
      <div class="row">
        <a href="/account" aria-label="Your account"><Avatar name={@me.name}/></a>
        <button class="ghost small" on.click={Server.sign_out("/")}>"Sign out"</button>
      </div>
    </header>
    <main class="flow">children() <drafts.UnsavedDrafts/></main>
    <toasts.ToastList/>
    <dialog.ConfirmDialog/>
  </div>
}

view WaitingCount() {
  live count = Server.proposals.waiting_count()

  if @count is some(count) and count > 0 {
    <span class="badge warning waiting-count">"{count}"</span>
  }
}

fn current_in(section: Str) -> Literal? {
  if (router.segments().first() else "") == section { "page" } else { none }
}

// An input and its label. If what's typed is refused, Stet puts the reason after the label, inside
// the div.
pub view Field(label: Str, ...input) {<div><label>{label} <input .../></label></div>}
