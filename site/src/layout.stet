// The frames that go around the screens.
import avatar { Avatar }
import icons { Icon }
import router
import widgets/dialog
import widgets/toasts
import ../../src/account
import ../../src/requests
import ./sign_in { SignInAgain }

// Goes around every screen.
pub view Layout(children: view()) {
  <title>"Lasting Until the Ship"</title>
  if Server.session_ended { <SignInAgain/> }

  // An invisible screen keeps its typing and its scroll position.
  <div class.signed-out={Server.session_ended}>children()</div>

  // The last title wins, and the screen's may be private.
  if Server.session_ended { <title>"Sign in again"</title> }
}

// Goes around the screens that a visitor may open.
pub view Narrow(children: view()) in Layout { <main class="flow narrow">children()</main> }

// Goes around the screens that need an account.
pub view Shell(children: view()) in Layout {
  live name = await Server.account.my_name()
  live is_planner = await Server.account.is_planner()
  live waiting = await Server.requests.waiting()

  task live { await Server.follow_changes() }

  <div class="shell side">
    <header>
      <a class="brand" href="/"><Icon name={icons.snowflake}/>"Until the Ship"</a>
      <nav>
        <NavLink to=""><Icon name={icons.calendar_days}/>"This week"</NavLink>
        <NavLink to="sheet"><Icon name={icons.table_2}/>"Sheet"</NavLink>
        <NavLink to="requests">
          <Icon name={icons.hand}/>"Requests"
          if not @waiting.is_empty() { <span class="badge warning">"{@waiting.size}"</span> }
        </NavLink>
        <NavLink to="ship"><Icon name={icons.ship}/>"Ship"</NavLink>
        <NavLink to="flights"><Icon name={icons.plane}/>"Flights"</NavLink>
        <NavLink to="ledger"><Icon name={icons.book_open}/>"Ledger"</NavLink>
        if @is_planner {
          <NavLink to="mine"><Icon name={icons.pickaxe}/>"Mine"</NavLink>
        }
      </nav>
      <div class="row account">
        <a href="/account" aria-label="Your account">
          <Avatar name={@name}/>
          <span class="wide-only">{@name}</span>
        </a>
        <button class="ghost small" on.click={Server.sign_out("/")}>"Sign out"</button>
      </div>
    </header>
    <main class="flow">children()</main>
  </div>
  <dialog.ConfirmDialog/>
  <toasts.ToastList/>
}

view NavLink(to: Str, children: view()) {
  live current = if (router.segments().first() else "") == to { some("page") } else { none }

  // A hole in an address can't be empty.
  if to.is_empty() {
    <a href="/" aria-current={@current}>children()</a>
  } else {
    <a href="/{to}" aria-current={@current}>children()</a>
  }
}
