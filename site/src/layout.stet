// What the screens share.
import avatar { Avatar }
import drafts
import icons { Icon }
import router
import widgets/dialog
import widgets/toasts
import widgets/tooltips
import ../../src/account
import ./sign_in { SignInAgain }

// Goes around every screen.
pub view Layout(children: view()) {
  <title>"Local Strawberries Every Week"</title>
  if Server.session_ended { <SignInAgain/> }

  // An invisible screen keeps its typing and its scroll position.
  <div class.signed-out={Server.session_ended}>children()</div>

  // The last title wins, and the screen's may be private.
  if Server.session_ended { <title>"Sign in again"</title> }
}

// Goes around the screens that a visitor can see.
pub view Porch(children: view()) in Layout { <main class="flow narrow porch">children()</main> }

// Goes around the screens that need an account. Under each, it lists the unsaved drafts that the
// screen has no form for.
pub view Shell(children: view()) in BareShell {
  children()
  <drafts.UnsavedDrafts/>
}

// The same without that list.
pub view BareShell(children: view()) in Layout {
  live name = await Server.account.my_name()
  live is_manager = await Server.account.is_manager()

  task live { await Server.follow_changes() }

  <div class="shell">
    <header>
      <a class="brand" href="/"><Icon name={icons.sprout}/>"Local Strawberries"</a>
      <nav>
        <a href="/" aria-current={current_if_in(["", "crops", "new-crop"])}>
          <Icon name={icons.calendar_range}/>
          "Crops"
        </a>
        <a href="/approaches" aria-current={current_if_in(["approaches"])}>
          <Icon name={icons.messages_square}/>
          "Approaches"
        </a>
        <a href="/growers" aria-current={current_if_in(["growers", "new-grower"])}>
          <Icon name={icons.tractor}/>
          "Growers"
        </a>
        if @is_manager {
          <a href="/people" aria-current={current_if_in(["people"])}>
            <Icon name={icons.users}/>
            "People"
          </a>
        }
      </nav>
      <div class="row">
        <a class="row account" href="/account" aria-label="Your account">
          <Avatar name={@name}/>
          <span class="wide-only">{@name}</span>
        </a>
        <button class="ghost icon" aria-label="Sign out" on.click={Server.sign_out("/")}>
          <Icon name={icons.log_out}/>
        </button>
      </div>
    </header>
    <main class="flow">children()</main>
  </div>
  <dialog.ConfirmDialog/>
  <toasts.ToastList/>
  <tooltips.Tooltips delay={100ms}/>
}

fn current_if_in(sections: [Str]) -> Literal? {
  if sections.has(router.segments().first() else "") { "page" } else { none }
}

// An input and its label. If what's typed is refused, Stet puts the reason after the label, inside
// the div.
pub view Field(label: Str, ...input) {<div><label>{label} <input .../></label></div>}
