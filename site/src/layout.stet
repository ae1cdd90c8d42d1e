// What the screens share.
import avatar { Avatar }
import icons { Icon }
import router
import widgets/dialog
import widgets/toasts
import widgets/tooltips
import ../../src/account
import ./sign_in { SignInAgain }

// Goes around every screen, including the sign-in form.
pub view Layout(children: view()) {
  <title>"Where That Fact Appears"</title>
  if Server.session_ended { <SignInAgain/> }

  // An invisible screen keeps its typing and its scroll position.
  <div class.signed-out={Server.session_ended}>
    children()
    <dialog.ConfirmDialog/>
    <toasts.ToastList/>
    <tooltips.Tooltips/>
  </div>

  // The last title wins, and the screen's may be private.
  if Server.session_ended { <title>"Sign in again"</title> }
}

// Goes around whatever is shown to someone who isn't signed in.
pub view Entrance(children: view()) {
  <main class="flow narrow entrance">
    <hgroup>
      <Brand/>
      <p>"The register of which web pages repeat each fee, date and phone number."</p>
    </hgroup>
    children()
  </main>
}

// Goes around the screens that need an account.
pub view Shell(children: view()) in Layout {
  live name = await Server.account.my_name()
  live may_read = await Server.account.may_read()
  live is_staff = await Server.account.is_staff()
  live is_admin = await Server.account.is_admin()

  task live { await Server.follow_changes() }

  <div class="shell side">
    <header>
      <Brand/>
      <nav>
        <NavLink section="" href="/"><Icon name={icons.list_checks}/>"To change"</NavLink>
        if @may_read {
          <NavLink section="facts" href="/facts"><Icon name={icons.stamp}/>"Facts"</NavLink>
          <NavLink section="pages" href="/pages"><Icon name={icons.files}/>"Pages"</NavLink>
          <NavLink section="teams" href="/teams"><Icon name={icons.landmark}/>"Teams"</NavLink>
        }
        if @is_staff {
          <NavLink section="people" href="/people"><Icon name={icons.users}/>"People"</NavLink>
        }
        if @is_admin {
          <NavLink section="settings" href="/settings">
            <Icon name={icons.settings}/>"Settings"
          </NavLink>
        }
      </nav>
      <div class="row signed-in">
        <a href="/account" aria-label="Your account">
          <Avatar name={@name}/>
          <span class="wide-only">{@name}</span>
        </a>
        <button
          class="ghost icon"
          aria-label="Sign out"
          data-tip="Sign out"
          on.click={Server.sign_out("/")}
        >
          <Icon name={icons.log_out}/>
        </button>
      </div>
    </header>
    <main class="flow">children()</main>
  </div>
}

view Brand() {
  <a class="brand" href="/"><Icon name={icons.book_check}/>"Where That Fact Appears"</a>
}

view NavLink(section: Str, children: view(), ...a) {
  live is_open = (router.segments().first() else "") == section

  <a aria-current={if @is_open { "page" }} ...>
    children()
  </a>
}
