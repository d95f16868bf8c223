// The stored data, and the rules that every change to it has to pass.
import time { Date }
import server/http { SignedIn }
import server/private_rows { Private }
import server/saved_state { Tx }
import server/store
import ./access { Viewer }
import ./conflicts { Versions }
import ./fingerprints
import ./manifests { Fingerprints, Label, Manifest, Page, Version }
import ./pages
import ./reissues { Move }
import ./stamps { Range, Stamp }
import ./starts { Starts }

pub data Case { title: Label, opened_by: Text, opened_at: Moment }

pub data CaseIndexes { opened_by: store.Index<Text> }

pub CaseIndexes is store.Indexes<Text, Private<Case>> {
  fn add_keys(edit self, _id: Text, stored: Private<Case>) {
    @opened_by.add(stored.read_for_index(@opened_by).opened_by)
  }
}

pub type Role = attorney | paralegal

pub data SeatIndexes { member: store.Index<Text> }

pub SeatIndexes is store.Indexes<(Text, Text), Role> {
  fn add_keys(edit self, key: (Text, Text), _role: Role) { @member.add(key.1) }
}

pub data Delivery {
  title: Label,
  uploaded_by: Text,
  uploaded_at: Moment,
  entry_count: Int,
  name_bytes: Int = 0,  // It's 0 for a delivery that was saved before this was counted.
}

// It's empty for a page with no words, such as a photograph.
pub type PageText = Text where it.size <= 250_000

pub type Digest = [u8; 32]

// The version that a text was given, and the first delivery that had it.
pub data Origin { version: Version, delivery: Text }

pub type Verdict = accepted(rulings: Versions) | rejected(reason: Label)

// `revision` is the record's, just before the decision.
pub data Decision { verdict: Verdict, revision: Int, attorney: Text, at: Moment }

pub type NoteText = Text where not it.is_blank() and it.size <= 10_000, "must be 1 to 10,000 bytes"

pub data Note { text: NoteText, cites: List<Page>, author: Text, written_at: Moment }

// A request for pages that the defense has sent. `revision` is the record's when it was recorded.
pub data SentRequest { ranges: List<Range>, sent_on: Date, due_on: Date, revision: Int }

// Every key begins with a case's id, which is also the owner of each `Private` row.
pub type State {
  pub cases: store.Table<Text, Private<Case>, store.InMemory, CaseIndexes> = store.Table(),

  // Each case's team, by member. It's private, so that other modules can't list a team for a
  // stranger.
  seats: store.Table<(Text, Text), Role, store.InMemory, SeatIndexes> = store.Table(),

  // By the delivery's id.
  pub deliveries: store.Table<(Text, Text), Private<Delivery>> = store.Table(),
  pub manifests: store.Table<(Text, Text), Private<Manifest>, store.OnDisk> = store.Table(),
  pub decisions: store.Table<(Text, Text), Private<Decision>> = store.Table(),

  // The fingerprints that take the place of a manifest's own, by the delivery's id and their
  // edition. upgrade.stet keeps these.
  pub refreshed: store.Table<(Text, Text, Int), Private<Fingerprints>, store.OnDisk> =
    store.Table(),

  // The id of the delivery whose acceptance made each revision.
  pub revisions: store.Table<(Text, Int), Private<Text>> = store.Table(),

  // The version that a revision put in force under a stamp. A stamp's last row is in force now.
  pub readonly adoptions: store.Table<(Text, Stamp, Int), Private<Version>> = store.Table(),

  // What became of the pages of the documents that a revision reissued, if there were any.
  pub moves: store.Table<(Text, Int), Private<List<Move>>, store.OnDisk> = store.Table(),

  // Every text that was ever uploaded has a row in both. The digest is the text's SHA-256.
  pub origins: store.Table<(Text, Stamp, Digest), Private<Origin>> = store.Table(),
  pub texts: store.Table<(Text, Stamp, Int), Private<PageText>, store.OnDisk> = store.Table(),

  pub notes: store.Table<(Text, Text), Private<Note>> = store.Table(),

  // By the request's id. Ids sort in the order that they were made.
  pub requests: store.Table<(Text, Text), Private<SentRequest>, store.OnDisk> = store.Table(),

  // Why a request was withdrawn, by its id.
  pub withdrawals: store.Table<(Text, Text), Private<Label>> = store.Table(),

  // A case has no row until a start is set.
  pub starts: store.Table<Text, Private<Starts>> = store.Table(),
}

pub State is store.Tables { refreshed as store.key_version(2, by: in_first_edition) }

fn in_first_edition(key: (Text, Text)) -> (Text, Text, Int)? { (key.0, key.1, 1) }

pub const database = saved_state.Database<State>.new()

pub fn State.role(self, case: Str, member: Str) -> Role? { @seats.get((case, member)) }

pub fn State.team(self, viewer: Viewer) -> List<(Text, Role)> {
  claim every (member, role) in result { @role(viewer.case(), member) == role }
  claim every member: Text {
    if @role(viewer.case(), member) is some(role) { result.has((member, role)) }
  }

  @seats.all().under(viewer.case()).to_list().map((((_, member), role)) => (member, role))
}

// One page of the cases in which the caller has a seat.
pub fn State.cases_of(self, caller: SignedIn<Text>, from: Str) -> store.Page<(Text, Role)> {
  claim if succeeds {
    every (case, role) in result.items { @role(case, caller.id) == role }
  }

  seats = @seats.all_with_key(it => it.member, caller.id)
  seats.page(from, 100, ((case, _), role) => (case, role))
}

// With no role, the member leaves the team.
pub fn State.set_role(edit self, case: Str, member: Str, role: Role?) {
  if role is some(given) {
    @seats.put((case, member), given)
  } else {
    @seats.remove((case, member))
  }
}

// main.stet lets only an acceptance call this, once it has settled the delivery's conflicts.
pub fn State.adopt(edit self, case: Str, stamp: Stamp, revision: Int, version: Version) {
  @adoptions.insert((case, stamp, revision), Private(case, version))
}

fn State.is_member(self, case: Str, member: Str) -> Bool { @role(case, member) is not none }

fn State.is_attorney(self, case: Str, member: Str) -> Bool { @role(case, member) == Role.attorney }

fn State.adds_revision(self, before: State, case: Str, number: Int) -> Bool {
  @revisions.has((case, number)) and not before.revisions.has((case, number))
}

// No revision or adoption is numbered above its case's latest revision, so reading that misses
// nothing.
pub spec fn State.is_in_order(self) -> Bool {
  (every case: Text, number: Int {
    if @revisions.row((case, number)) is not none { number <= @revisions.count_in(:under(case)) }
  })
    and every case: Text, stamp: Stamp, number: Int {
      if @adoptions.row((case, stamp, number)) is not none {
        @revisions.row((case, number)) is not none
      }
    }
}

pub spec fn State.differs_only_in_starts(self, before: State, case: Str) -> Bool {
  identical(self, State { ..before, starts: @starts }) and every other: Text {
    other == case or identical(@starts.row(other), before.starts.row(other))
  }
}

pub proof fn new_state_is_valid() {
  claim State {}.is_in_order()
  claim every viewer: Viewer { pages.are_origins_right(State {}, viewer) }
}

pub State is saved_state.Stored {
  keeps_members = true

  fn rules(before: State, after: State, edit tx: Tx) {
    // A new table won't compile until it's listed here.
    State {
      cases,
      seats,
      deliveries,
      manifests,
      decisions,
      refreshed,
      revisions,
      adoptions,
      moves,
      origins,
      texts,
      notes,
      requests,
      withdrawals,
      starts,
    } = after

    texts_are_kept = tx.keeps_rule(
      "a page's text is never changed or removed",
      texts.all_old_rows(before.texts, _ => false),
    )
    proved require texts_are_kept

    only_grows = cases.all_old_rows(before.cases, _ => false)
      and deliveries.all_old_rows(before.deliveries, _ => false)
      and manifests.all_old_rows(before.manifests, _ => false)
      and decisions.all_old_rows(before.decisions, _ => false)
      and refreshed.all_old_rows(before.refreshed, _ => false)
      and revisions.all_old_rows(before.revisions, _ => false)
      and adoptions.all_old_rows(before.adoptions, _ => false)
      and notes.all_old_rows(before.notes, _ => false)
      and moves.all_old_rows(before.moves, _ => false)
      and origins.all_old_rows(before.origins, _ => false)
    record_is_kept = tx.keeps_rule("the record is only added to", only_grows)
    proved require record_is_kept

    decided_by_attorney = decisions.all_changes(
      before.decisions,
      (key, _, _) => before.is_attorney(key.0, tx.user_id),
    )
      and revisions.all_changes(
        before.revisions,
        (key, _, _) => before.is_attorney(key.0, tx.user_id),
      )
      and adoptions.all_changes(
        before.adoptions,
        (key, _, _) => before.is_attorney(key.0, tx.user_id),
      )
      and moves.all_changes(before.moves, (key, _, _) => before.is_attorney(key.0, tx.user_id))
    attorney_decides =
      tx.keeps_rule("only an attorney decides what's in force", decided_by_attorney)
    proved require attorney_decides

    // Otherwise a row could be slipped into a past revision, or be left out of the latest.
    numbered_in_turn = revisions.all_changes(before.revisions, ((case, number), _, _) => {
      number == before.revisions.count_under(case) + 1
    })
      and adoptions.all_changes(
        before.adoptions,
        (key, _, _) => after.adds_revision(before, key.0, key.2),
      )
      and moves.all_changes(before.moves, (key, _, _) => after.adds_revision(before, key.0, key.1))
    revised_in_turn =
      tx.keeps_rule("the record changes only by its next revision", numbered_in_turn)
    proved require revised_in_turn

    // The claims on uploads and acceptances rest on these, which are proved and never run.
    if not tx.skips_proof {
      proved require if before.is_in_order() { after.is_in_order() }
      proved require every viewer: Viewer {
        if pages.are_origins_right(before, viewer) { pages.are_origins_right(after, viewer) }
      }
    }

    // Whoever opens a case seats only themselves.
    seated_by_attorney = seats.all_changes(before.seats, ((case, member), _, _) => {
      is_opening = cases.has(case) and not before.cases.has(case)
      before.is_attorney(case, tx.user_id) or (is_opening and member == tx.user_id)
    })

    attorney_seats = tx.keeps_rule("only an attorney changes the team", seated_by_attorney)
    proved require attorney_seats

    attorney_stays = tx.keeps_rule(
      "whoever changes a team is still its attorney, so it always has one",
      seats.all_changes(before.seats, (key, _, _) => after.is_attorney(key.0, tx.user_id)),
    )
    proved require attorney_stays

    requests_are_kept = tx.keeps_rule(
      "a request or its withdrawal is never changed or removed",
      requests.all_old_rows(before.requests, _ => false)
        and withdrawals.all_old_rows(before.withdrawals, _ => false),
    )
    proved require requests_are_kept

    requested_by_attorney = requests.all_changes(
      before.requests,
      (key, _, _) => before.is_attorney(key.0, tx.user_id),
    )
      and withdrawals.all_changes(
        before.withdrawals,
        (key, _, _) => before.is_attorney(key.0, tx.user_id),
      )
    attorney_requests =
      tx.keeps_rule("only an attorney records or withdraws a request", requested_by_attorney)
    proved require attorney_requests

    attorney_sets_starts = tx.keeps_rule(
      "only an attorney sets a start or takes it away",
      starts.all_changes(before.starts, (case, _, _) => before.is_attorney(case, tx.user_id)),
    )
    proved require attorney_sets_starts

    // The rules above cover the other tables.
    added_by_team = deliveries.all_changes(
      before.deliveries,
      (key, _, _) => before.is_member(key.0, tx.user_id),
    )
      and manifests.all_changes(
        before.manifests,
        (key, _, _) => before.is_member(key.0, tx.user_id),
      )
      and notes.all_changes(before.notes, (key, _, _) => before.is_member(key.0, tx.user_id))
      and origins.all_changes(before.origins, (key, _, _) => before.is_member(key.0, tx.user_id))
      and texts.all_changes(before.texts, (key, _, _) => before.is_member(key.0, tx.user_id))
    team_adds = tx.keeps_rule("only its team adds to a case", added_by_team)
    proved require team_adds

    // Each delivery has its row before any request is served, so this lets no public route add one.
    refreshed_rightly = refreshed.all_changes(before.refreshed, ((case, id, edition), _, _) => {
      is_upgrade =
        tx.user_id == "" and before.deliveries.has((case, id)) and edition == fingerprints.edition
      before.is_member(case, tx.user_id) or is_upgrade
    })

    team_or_upgrade_refreshes =
      tx.keeps_rule("only its team or an upgrade gives a delivery fingerprints", refreshed_rightly)
    proved require team_or_upgrade_refreshes

    tx.guard_rule(
      "a team has at most 100 members",
      seats.all_changes(before.seats, ((case, _), _, _) => seats.count_under(case) <= 100),
      message: "The team is full.",
    )

    tx.guard_rule(
      "a case has at most 5,000 notes",
      notes.all_changes(before.notes, ((case, _), _, _) => notes.count_under(case) <= 5_000),
      message: "The case has too many notes.",
    )

    tx.guard_rule(
      "a member opens at most 10,000 cases",
      cases.count_by(it => it.opened_by, tx.user_id) <= 10_000,
      message: "You have opened too many cases.",
    )
  }
}
