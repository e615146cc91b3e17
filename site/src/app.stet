// The page. Each screen is a view with an address. To add one, write it in a file of its own and
// import that file here.
import calls { CallError }
import messages
import router
import site
import ../../src/account
import ./layout { Layout }
import ./account_screen
import ./head_count_screen
import ./home_screen { home_of }
import ./newcomers_screen
import ./obstacles_screen
import ./people_screen
import ./plan_screen
import ./reply_screen
import ./reset_screens
import ./results_screen
import ./sign_in { SignInForm }
import ./student_screen
import ./students_screen
import ./welcome { Welcome }

table Say | text: Literal? {
  go_home | `Go to the start`
}

Say is translated

const config = site.Config {}

// This takes a screen's place if there's no such address, or if a query that the screen awaits is
// refused.
view ErrorPage(error: CallError) at else in Layout {
  // If a session has just ended, the layout is already offering a sign-in.
  if error.kind is :signed_out and not Server.session_ended {
    <Welcome><SignInForm/></Welcome>
  } else if error.kind is :forbidden {
    <Forbidden error={error}/>
  } else {
    <Refusal error={error}/>
  }
}

// Staff send students whichever address they have open, so a student goes on to their own screen.
view Forbidden(error: CallError) {
  live me = Server.account.me()

  task forward {
    run while @me?.role == :student

    router.replace(home_of(:student))
  }

  if @me?.role is some(:volunteer | :director) or @me.failure is not none {
    <Refusal error={error}/>
  }
}

view Refusal(error: CallError) {
  <main class="flow narrow">
    <h1>{error.message}</h1>
    <a href="/">{say(:go_home)}</a>
  </main>
}
