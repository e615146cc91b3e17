// The first screen sends each person on to the one where they work.
import router
import ../../src/account
import ../../src/roles { Role }
import ./layout { Shell }

pub table home_of(role: Role) -> Href {
  :director  => "/plan"
  :volunteer => "/students"
  :student   => "/reply"
}

view Home() at "/" in Shell {
  live me = await Server.account.me()

  task forward { router.replace(home_of(@me.role)) }

  <main></main>
}
