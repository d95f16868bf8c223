// A service that audits deliveries of stamped evidence pages. state.stet has the data, and
// access.stet says who may do what.
//
// What must never happen (NOTES.md), and what stops it:
// - A promised page is counted twice, or not at all: the claims in ledger.stet, which those in
//   audits.stet tie to the saved deliveries.
// - A page that's owed isn't requested: the claims in wanted.stet, audits.stet and
//   decisions.stet.
// - A replacement destroys the earlier text: `State.rules`.
// - A note moves to another version, or isn't flagged: `State.rules`, and the claims in
//   citations.stet and notes.stet.
// - A note leads to a new stamp that has other wording, without saying so or being listed: the
//   claims in renumbering.stet.
// - A renumbered page is lost because of how its document was cut, or what was slipped in or left
//   out: the tests in reissues.tests.
// - Restamping a text that's in force nowhere changes the marks on one that is: the tests in
//   reissued_notes.tests.
// - A day, an hour or some cents are taken for a stamp that has no series: the tests in
//   fingerprints.tests.
// - Whether two pages match depends on the build that saved one: `fingerprints.edition`,
//   upgrade.stet and the tests in upgrade.tests.
// - A conflict is settled without the attorney: `State.rules`, the claims in deliveries.stet,
//   conflicts.stet and decisions.stet, and the second one below.
// - Someone outside the team sees a case: the claims in access.stet, the first one below, and the
//   privacy of `State.seats`.
// - Someone outside the team changes a case: `State.rules`.
// - A page that came twice isn't reported, or one that didn't is: the claims in deliveries.stet
//   and findings.stet.
// - A case grows until it can't be audited or read: the quotas in deliveries.stet, decisions.stet
//   and sent_requests.stet, which the scripts in test/ and slow/ try.
// - A request's page is miscounted, or an earlier delivery passes for a reply to it: the claims in
//   outcomes.stet and sent_requests.stet.
// - A page on the list to request is left out of `owed`, or is there twice: the claims in
//   owed.stet.
// - A request is lost, or its ranges or dates change: `State.rules`.
// - A start hides a promised page or one that isn't below it, or leaves a trace once it's taken
//   away: the claims in wanted.stet and starts.stet.

import cores
import settings
import system
import server/auth
import server/config
import server/http
import server/members
import server/private_rows
import server/saved_state
import server/saved_state_disk
import ./access
import ./accounts
import ./audits
import ./cases
import ./decisions
import ./deliveries
import ./notes
import ./owed
import ./pages
import ./sent_requests
import ./starts
import ./state { database }
import ./upgrade

// With the claims in access.stet, this says that a case's rows are only read for its team, and
// by the upgrade, which returns nothing.
claim never uses private_rows.read_as except [
  access.viewer_for,
  access.writer_for,
  upgrade.refresh_fingerprints,
]

// With the claims in decisions.stet, this says that no route picks between two texts by itself.
claim never uses state.State.adopt except [decisions.save_acceptance]

pub fn add_routes(edit router: http.Router<Text>) {
  accounts.add_routes(edit router)
  cases.add_routes(edit router)
  deliveries.add_routes(edit router)
  audits.add_routes(edit router)
  decisions.add_routes(edit router)
  pages.add_routes(edit router)
  notes.add_routes(edit router)
  sent_requests.add_routes(edit router)
  owed.add_routes(edit router)
  starts.add_routes(edit router)
  router.health("/healthz", () => true)
}

pub fn sign_in(request: http.SignInRequest) -> auth.SignIn<Text> {
  members.identify_caller(request, database.members())
}

// HOSTS lists the names that the server answers to, and DATA is the folder for its data.
pub fn main() {
  system.private_file_modes()  // so that this machine's other users can't read what it saves
  host = settings.host("HOST") else "127.0.0.1"
  port = settings.port("PORT") else 8080

  http_config = http.Config { max_body: 65_536, logged_params: ["case", "id"] }

  // Check the settings first, since opening the data may upgrade it, and that can't be undone.
  http_config.validate(host)
  with saved_state.Store = saved_state_disk.open(database) {
    upgrade.refresh_fingerprints()

    // Up to four cores serve requests. They share what's provided above, and each has its own
    // copy of anything that's created inside this call (`stet doc SERVICE.cores`).
    cores.each(config.core_count(port), _ => {
      http.serve(
        host,
        port,
        http_config,
        sign_in,
        http.coded_errors,
        add_routes,
        store: database.upkeep(),
      )
    })
  }
}
