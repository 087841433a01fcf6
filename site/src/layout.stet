// What the screens share.
import icons { Icon }
import router
import widgets/dialog
import widgets/toasts
import ../../src/account
import ../../src/listings
import ../../src/swaps
import ./sign_in { SignInAgain }
import ./swap_parts

// Goes around every screen.
pub view Layout(children: view()) {
  <title>"Smaller Flat, Smaller Rent"</title>
  if Server.session_ended { <SignInAgain/> }

  // An invisible screen keeps its typing and its scroll position.
  <div class.signed-out={Server.session_ended}>children()</div>
  <dialog.ConfirmDialog/>
  <toasts.ToastList/>

  // The last title wins, and the screen's may be private.
  if Server.session_ended { <title>"Sign in again"</title> }
}

// Goes around the screens that need an account.
pub view Shell(children: view()) in Layout {
  live name = await Server.account.my_name()
  live swaps = await Server.swaps.mine()
  live mine = await Server.listings.mine()
  live is_staff = await Server.account.is_staff()
  live is_office_only = @is_staff and @mine is none

  // Shows what other households and the office have done meanwhile.
  task live { await Server.follow_changes() }

  <div class="shell">
    <header>
      <Brand/>
      <nav>
        if @is_staff { <NavLink to="/office" icon={icons.stamp} label="Office"/> }
        if not @is_office_only { <NavLink to="/" icon={icons.sparkles} label="Matches"/> }
        <NavLink to="/board" icon={icons.layout_list} label="Board"/>
        if not (@is_office_only and @swaps.is_empty()) {
          <NavLink
            to="/swaps"
            icon={icons.arrow_left_right}
            label="My swaps"
            waiting={@swaps.count(swap_parts.is_my_turn)}
          />
        }
        <NavLink to="/listing" icon={icons.house} label="My listing"/>
        if @is_staff { <NavLink to="/people" icon={icons.users} label="People"/> }
      </nav>
      <div class="row">
        <a class="button ghost" href="/account" aria-label="Your account">
          <Icon name={icons.circle_user_round}/>
          <span class="wide-only own-name">{@name}</span>
        </a>
        <button
          class="ghost icon"
          aria-label="Sign out"
          title="Sign out"
          on.click={Server.sign_out("/")}
        >
          <Icon name={icons.log_out}/>
        </button>
      </div>
    </header>
    <main class="flow">children()</main>
  </div>
}

// Goes around the screens that a visitor can reach, apart from the welcome.
pub view Plain(children: view()) in Layout {
  <main class="flow narrow"><Brand/> children()</main>
}

view NavLink(to: Href, icon: icons.Drawing, label: Str, waiting: Int = 0) {
  live section: Text = "/{router.segments().first() else ""}"

  <a href={to} aria-current={if "{to}" == @section { "page" }}>
    <Icon name={icon}/>
    {label}
    if waiting > 0 {
      <span class="badge count" title="Waiting for you">"{waiting}"</span>
    }
  </a>
}

pub view Brand() {
  <a class="brand" href="/">
    <svg viewBox="0 0 30 24" aria-hidden="true">
      <path class="large" d="M0 8 8.5 0 17 8v16H0z"/>
      <path class="small" d="m19 15 5.5-5 5.5 5v9H19z"/>
      <path class="window" d="M4 10h3v3H4zm6 0h3v3h-3zm-6 6h3v3H4zm6 0h3v3h-3zm13 0h3v3h-3z"/>
    </svg>
    <span>"Smaller Flat, Smaller Rent"</span>
  </a>
}

// An input and its label. If what's typed is refused, Stet puts the reason after the label, inside
// the div.
pub view Field(label: Str, ...input) {<div><label>{label} <input .../></label></div>}
