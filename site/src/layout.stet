// What goes around the screens.
import avatar { Avatar }
import icons { Icon }
import router
import widgets/dialog
import widgets/toasts
import ../../src/account
import ../../src/airport
import ../../src/roles { Role }
import ./sign_in { SignInAgain }

// Goes around every screen.
pub view Layout(children: view()) {
  <title>"Left in the Same Tray"</title>
  if Server.session_ended { <SignInAgain/> }

  // An invisible screen keeps its typing and its scroll position.
  <div class.signed-out={Server.session_ended}>children()</div>
  <dialog.ConfirmDialog/>
  <toasts.ToastList/>

  // The last title wins, and the screen's may be private.
  if Server.session_ended { <title>"Sign in again"</title> }
}

// Goes around the screens that need no account.
pub view Plain(children: view()) in Layout { <main class="flow narrow">children()</main> }

// Goes around the screens that need one.
pub view Shell(children: view()) in Layout {
  live me = await Server.account.me()
  live is_set_up = await Server.airport.is_set_up()

  task live { await Server.follow_changes() }

  <div class="shell">
    <header class="dark">
      <a class="brand" href="/" aria-label="Left in the Same Tray">
        <Icon name={icons.inbox}/><span>"Left in the Same Tray"</span>
      </a>
      <Navigation role={@me.role}/>
      <div class="row">
        <a class="me" href="/account" aria-label="Your account">
          <Avatar name={@me.name}/>
          <span class="wide-only">{@me.name}</span>
        </a>
        // This waits for unfinished saves itself, and holds even if the tab is closed meanwhile.
        <button
          class="ghost icon"
          aria-label="Sign out"
          title="Sign out"
          on.click={Server.sign_out("/")}
        >
          <Icon name={icons.log_out}/>
        </button>
      </div>
    </header>
    <main class="flow">
      if @me.role is :admin and not @is_set_up {
        <p class="alert warning">
          <span>
            "No time zone has been chosen. "
            <a href="/airport">"Set up the airport"</a>
            " so that trays can be logged."
          </span>
        </p>
      }
      children()
    </main>
  </div>
}

view Navigation(role: Role) {
  <nav>
    if role is :clerk | :admin {
      <NavLink to="/desk" icon={icons.clipboard_list} label="Claims"/>
    }
    if role is :traveler {
      <NavLink to="/claims" icon={icons.clipboard_list} label="My claims"/>
      <NavLink to="/claims/new" icon={icons.plus} label="New claim"/>
    } else {
      <NavLink to="/trays/new" icon={icons.plus} label="Log a tray"/>
      <NavLink to="/trays" icon={icons.layers} label="Trays"/>
    }
    if role is :clerk | :admin {
      <NavLink to="/to-clear" icon={icons.archive_x} label="To clear"/>
    }
    if role is :admin {
      <NavLink to="/people" icon={icons.users} label="People"/>
      <NavLink to="/airport" icon={icons.plane} label="Airport"/>
    }
  </nav>
}

view NavLink(to: Href, icon: icons.Drawing, label: Str) {
  live is_current = "{to}" == current_section(router.segments())

  <a href={to} aria-current={if @is_current { "page" }}>
    <Icon name={icon}/>{label}
  </a>
}

// A record's screens count as part of its list.
fn current_section(segments: [Text]) -> Text {
  match segments {
    ["trays" | "claims", "new"] => "/{segments[0]}/new"
    [first, ..] => "/{first}"
    else => "/"
  }
}

// An input and its label. If what's typed is refused, Stet puts the reason after the label, inside
// the div.
pub view Field(label: Str, ...input) {<div><label>{label} <input .../></label></div>}

// One entry of a `<dl class="facts">`.
pub view Fact(label: Str, children: view()) { <div><dt>{label}</dt><dd>children()</dd></div> }
