// The server's routes.
import server/backend
import server/http
import ./account
import ./account_mail
import ./answers
import ./children
import ./entries
import ./families
import ./history
import ./invitation_mail
import ./invitations
import ./leaving
import ./proposals
import ./questions
import ./reset
import ./state { database }
import ./today
import ./upcoming

// To keep one user from filling the server, add `calls_per_tenant` (`stet doc OVERLOAD`).
pub fn config() -> http.Config { http.Config { logged_params: ["family_id"] } }

// A file's add_routes serves its queries and mutations.
pub fn add(edit router: backend.Router) {
  account.add_routes(edit router)
  families.add_routes(edit router)
  invitations.add_routes(edit router)
  children.add_routes(edit router)
  proposals.add_routes(edit router)
  questions.add_routes(edit router)
  answers.add_routes(edit router)
  entries.add_routes(edit router)
  today.add_routes(edit router)
  upcoming.add_routes(edit router)
  leaving.add_routes(edit router)
  history.add_routes(edit router)
  reset.add_routes(edit router)
  backend.add_sign_out(edit router, database)
  router.background(() => account_mail.send_codes(database))
  router.background(() => account_mail.send_links(database))
  router.background(() => invitation_mail.send_queued())
}

// Says who sent each request.
pub fn identify(request: backend.Credentials) -> backend.Identity {
  backend.identify(request, database.members())
}
