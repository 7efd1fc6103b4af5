// What the screens share.
import avatar { Avatar }
import icons { Icon }
import router
import widgets/dialog
import widgets/toasts
import ./sign_in { SignInAgain }
import ../../src/account
import ../../src/ranches

// Goes around every screen.
pub view Layout(children: view()) {
  <title>"Shared Cattle Helicopter"</title>
  if Server.session_ended { <SignInAgain/> }

  // An invisible screen keeps its typing and its scroll position.
  <div class.signed-out={Server.session_ended}>children()</div>
  <dialog.ConfirmDialog/>
  <toasts.ToastList/>

  // The last title wins, and the screen's may be private.
  if Server.session_ended { <title>"Sign in again"</title> }
}

// Goes around the screens that need no account.
pub view PlainPage(children: view()) in Layout { <main class="flow narrow">children()</main> }

// Goes around the screens that need an account.
pub view Shell(children: view()) in Layout {
  live name = await Server.account.my_name()
  live is_operator = await Server.account.is_operator()
  live known_ranches = await Server.ranches.list()
  live section = router.segments().first() else "tours"

  // Most ranchers have one ranch, and don't need a list of it.
  live ranches_link: Href = match @known_ranches {
    [only] if not @is_operator => "/ranches/{only.id}"
    else => "/ranches"
  }

  // Shows what other people have done meanwhile.
  task live { await Server.follow_changes() }

  <div class="shell">
    <header>
      <a class="brand" href="/"><Icon name={icons.helicopter}/>"Shared Cattle Helicopter"</a>
      <nav>
        <a href="/" aria-current={if @section == "tours" { "page" }}>
          <Icon name={icons.route}/>"Tours"
        </a>
        <a href={@ranches_link} aria-current={if @section == "ranches" { "page" }}>
          <Icon name={icons.fence}/>
          if @is_operator { "Ranches" } else { "My ranch" }
        </a>
        if @is_operator {
          <a href="/people" aria-current={if @section == "people" { "page" }}>
            <Icon name={icons.users}/>
            "People"
          </a>
        }
      </nav>
      <div class="row">
        <a class="account-link" href="/account" aria-label="Your account">
          <Avatar name={@name}/>
          <span class="wide-only">{@name}</span>
        </a>
        <button class="ghost small" on.click={Server.sign_out("/")}>"Sign out"</button>
      </div>
    </header>
    <main class="flow">children()</main>
  </div>
}

// An input and its label. If what's typed is refused, Stet puts the reason after the label, inside
// the div.
pub view Field(label: Str, ...input) {<div><label>{label} <input .../></label></div>}
