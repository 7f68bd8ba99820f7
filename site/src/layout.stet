// What the screens share.
import avatar { Avatar }
import icons { Icon }
import router
import widgets/dialog
import ../../src/account
import ./sign_in { SignInAgain }

// Goes around every screen.
pub view Layout(children: view()) {
  <title>"Fair Coffee"</title>
  if Server.session_ended { <SignInAgain/> }

  // An invisible screen keeps its typing and its scroll position.
  <div class.signed-out={Server.session_ended}>children()</div>

  // The last title wins, and the screen's may be private.
  if Server.session_ended { <title>"Sign in again"</title> }
}

// Goes around the screens that a visitor can see.
pub view Doorway(children: view()) in Layout { <Centered>children()</Centered> }

pub view Centered(children: view()) {
  <div class="doorway"><main class="flow narrow">children()</main></div>
}

// Goes around the screens that need an account.
pub view Shell(children: view()) in Layout {
  live name = await Server.account.my_name()
  live is_staff = await Server.account.is_staff()

  task live { await Server.follow_changes() }

  <div class="shell">
    <header>
      <a class="brand" href="/"><Icon name={icons.coffee}/>"Fair Coffee"</a>
      <nav>
        <a href="/" aria-current={current("")}><Icon name={icons.cup_soda}/>"Order"</a>
        <a href="/queue" aria-current={current("queue")}>
          <Icon name={icons.list_ordered}/>"Queue"
        </a>
        <a href="/history" aria-current={current("history")}>
          <Icon name={icons.receipt_text}/>"History"
        </a>
        if @is_staff {
          <a href="/bar" aria-current={current("bar")}><Icon name={icons.concierge_bell}/>"Bar"</a>
          <a href="/menu" aria-current={current("menu")}><Icon name={icons.book_open}/>"Menu"</a>
          <a href="/people" aria-current={current("people")}><Icon name={icons.users}/>"People"</a>
        }
      </nav>
      <div class="row">
        <a href="/account" aria-label="Your account"><Avatar name={@name}/></a>
        <button class="ghost small" on.click={Server.sign_out("/")}>"Sign out"</button>
      </div>
    </header>
    <main class="flow">children()</main>
  </div>
  <dialog.ConfirmDialog/>
}

// Keeps a customer who follows a link from a screen whose every button would be refused.
pub view StaffOnly(children: view()) in Shell {
  live is_staff = await Server.account.is_staff()

  if @is_staff { children() } else { <p class="empty">"This screen is for the bar's staff."</p> }
}

fn current(segment: Str) -> Literal? {
  if (router.segments().first() else "") == segment { "page" } else { none }
}

// An input and its label. If what's typed is refused, Stet puts the reason after the label, inside
// the div.
pub view Field(label: Str, ...input) {<div><label>{label} <input .../></label></div>}
