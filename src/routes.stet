// The server's routes.
import server/backend
import server/http
import ./account
import ./account_mail
import ./call_queue
import ./head_counts
import ./my_reply
import ./newcomers
import ./obstacles
import ./people
import ./phone_replies
import ./plan
import ./reset
import ./results
import ./state { database }
import ./student_links
import ./students
import ./written_in

// To keep one user from filling the server, add `calls_per_tenant` (`stet doc OVERLOAD`).
pub fn config() -> http.Config {
  http.Config {
    logged_params: ["id"],  // The log shows each mutation's id, so it mustn't be a secret.
  }
}

// A file's add_routes serves its queries and mutations.
pub fn add(edit router: backend.Router) {
  account.add_routes(edit router)
  call_queue.add_routes(edit router)
  head_counts.add_routes(edit router)
  my_reply.add_routes(edit router)
  newcomers.add_routes(edit router)
  obstacles.add_routes(edit router)
  people.add_routes(edit router)
  phone_replies.add_routes(edit router)
  plan.add_routes(edit router)
  reset.add_routes(edit router)
  results.add_routes(edit router)
  student_links.add_routes(edit router)
  students.add_routes(edit router)
  written_in.add_routes(edit router)
  backend.add_sign_out(edit router, database)
  router.background(() => account_mail.send_codes(database))
  router.background(() => account_mail.send_links(database))
}

// Says who sent each request.
pub fn identify(request: backend.Credentials) -> backend.Identity {
  backend.identify(request, database.members())
}
