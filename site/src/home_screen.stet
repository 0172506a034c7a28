// Sends each person to the screen where their work begins.
import router
import ../../src/account
import ./layout { Shell }

view Home() at "/" in Shell {
  live me = await Server.account.me()

  task go_to_work {
    router.replace(if @me.role is :traveler { "/claims" } else { "/trays/new" })
  }

  <p class="sr-only">"Opening…"</p>
}
