// The first screen sends each person on to the one where they work.
import router
import ../../src/account
import ./layout { Shell }

view Home() at "/" in Shell {
  live me = await Server.account.me()

  task forward {
    match @me.role {
      :director => router.replace("/plan")
      :volunteer => router.replace("/students")
      :student => router.replace("/reply")
    }
  }

  <main></main>
}
