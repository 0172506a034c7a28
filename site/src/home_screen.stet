// Sends each person to the screen where their work begins.
import router
import ../../src/account
import ./layout { Shell }

view Home() at "/" in Shell {
  live me = await Server.account.me()

  task go_to_work {
    match @me.role {
      :traveler => router.replace("/claims")
      :officer => router.replace("/trays/new")
      :clerk | :admin => router.replace("/desk")
    }
  }

  <p class="sr-only">"Opening…"</p>
}
