// The stored data, and the rules that every change to it has to pass.
import server/private_rows { Private }
import server/saved_state { Tx }
import server/store

pub type Title = Text where not it.is_blank() and it.size <= 500, "must be 1 to 500 bytes"

pub data Case { title: Title, opened_by: Text, opened_at: Moment }

pub data CaseIndexes { opened_by: store.Index<Text> }

pub CaseIndexes is store.Indexes<Text, Private<Case>> {
  fn add_keys(edit self, _id: Text, stored: Private<Case>) {
    @opened_by.add(stored.read_for_index(@opened_by).opened_by)
  }
}

pub type Role = attorney | paralegal

pub data SeatIndexes { member: store.Index<Text> }

pub SeatIndexes is store.Indexes<(Text, Text), Role> {
  fn add_keys(edit self, key: (Text, Text), _role: Role) { @member.add(key.1) }
}

// Every key begins with a case's id, which is also the owner of each `Private` row.
pub type State {
  pub cases: store.Table<Text, Private<Case>, store.InMemory, CaseIndexes> = store.Table(),

  // Each case's team, by member.
  pub seats: store.Table<(Text, Text), Role, store.InMemory, SeatIndexes> = store.Table(),
}

pub State is store.Tables

pub const database = saved_state.Database<State>.new()

pub fn State.role(self, case: Str, member: Str) -> Role? { @seats.get((case, member)) }

pub State is saved_state.Stored {
  keeps_members = true

  fn rules(before: State, after: State, edit tx: Tx) {
    // A new table won't compile until it's listed here.
    State { cases, seats } = after

    seated_by_attorney = seats.all_changes(before.seats, ((case, _), _, _) => {
      before.role(case, tx.user_id) == Role.attorney or not before.cases.has(case)
    })

    tx.guard_rule("only an attorney changes the team", seated_by_attorney)
    tx.guard_rule(
      "a team has at most 100 members",
      seats.all_changes(before.seats, ((case, _), _, _) => seats.count_under(case) <= 100),
      message: "The team is full.",
    )

    tx.guard_rule(
      "a case is never changed or removed",
      cases.all_old_rows(before.cases, _ => false),
    )
    tx.guard_rule(
      "a member opens at most 10,000 cases",
      cases.count_by(it => it.opened_by, tx.user_id) <= 10_000,
      message: "You have opened too many cases.",
    )
  }
}
