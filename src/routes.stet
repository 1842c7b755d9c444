// The server's routes.
import server/backend
import server/http
import server/verbs { Verbs }
import ./account
import ./account_mail
import ./browsing
import ./buying
import ./deal_mail
import ./evening_mail
import ./finds
import ./hiding
import ./listing
import ./overview
import ./people
import ./photos
import ./pickups
import ./plan_mail
import ./promises
import ./release_mail
import ./releasing
import ./reset
import ./sales
import ./standing_by
import ./state { database }

pub fn config() -> http.Config {
  http.Config {
    logged_params: ["id"],  // The log shows each mutation's id, so it mustn't be a secret.
  }
}

// A file's add_routes serves its queries and mutations.
pub fn add(edit router: backend.Router) {
  account.add_routes(edit router)
  browsing.add_routes(edit router)
  buying.add_routes(edit router)
  finds.add_routes(edit router)
  hiding.add_routes(edit router)
  listing.add_routes(edit router)
  overview.add_routes(edit router)
  people.add_routes(edit router)
  photos.add_routes(edit router)
  pickups.add_routes(edit router)
  promises.add_routes(edit router)
  releasing.add_routes(edit router)
  reset.add_routes(edit router)
  sales.add_routes(edit router)
  standing_by.add_routes(edit router)
  router.stream("GET /photos/:id/:version", photos.send)
  backend.add_sign_out(edit router, database)
  router.background(() => account_mail.send_codes(database))
  router.background(() => account_mail.send_links(database))
  deal_mail.add_jobs(edit router)
  evening_mail.add_jobs(edit router)
  plan_mail.add_jobs(edit router)
  release_mail.add_jobs(edit router)
}

// Says who sent each request.
pub fn identify(request: backend.Credentials) -> backend.Identity {
  backend.identify(request, database.members())
}
