// The stored data, and the rules that every change to it has to pass.
import json { Json }
import server/private_rows { Private }
import server/saved_state { Tx }
import server/store
import ./design { Design }
import ./inspection
import ./patches { Named }

pub type Title = Text where 1 <= it.char_count() <= 200

// `creator` is a member's id, and `latest` is the number of the newest revision. They count from 1.
pub data Carton { title: Title, creator: Text, latest: Int }

pub data CartonIndexes { creator: store.Index<Text> }

pub CartonIndexes is store.Indexes<Text, Private<Carton>> {
  fn add_keys(edit self, _id: Text, stored: Private<Carton>) {
    @creator.add(stored.read_for_index(@creator).creator)
  }
}

// An accepted design. `author` is a member's name.
pub data Revision { design: Design, author: Text, at: Moment }

// What `author` made of the revision numbered `base`. An edit that was held before `named` was kept
// names nothing, so only its differences from its base count.
pub data Edit { base: Int, proposed: Design, named: Named = Set(), author: Text, at: Moment }

pub type Role = designer | sales
pub Role is Json

// Someone's place on a carton.
pub data Seat { name: Text, role: Role }

pub data SeatIndexes { member: store.Index<Text>, designer_of: store.Index<Text> }

pub SeatIndexes is store.Indexes<(Text, Text), Private<Seat>> {
  fn add_keys(edit self, key: (Text, Text), stored: Private<Seat>) {
    (carton, member) = key
    @member.add(member)
    if stored.read_for_index(@designer_of).role is :designer { @designer_of.add(carton) }
  }
}

// Several people share a carton, so the owner of each row is the carton's id.
pub type State {
  pub cartons: store.Table<Text, Private<Carton>, store.InMemory, CartonIndexes> = store.Table(),
  // By carton and number.
  pub revisions: store.Table<(Text, Int), Private<Revision>, store.OnDisk> = store.Table(),
  // By carton and id.
  pub held: store.Table<(Text, Text), Private<Edit>, store.OnDisk> = store.Table(),
  // By carton and member.
  pub seats: store.Table<(Text, Text), Private<Seat>, store.InMemory, SeatIndexes> = store.Table(),
}

pub State is store.Tables

pub const database = saved_state.Database<State>.new()

pub State is saved_state.Stored {
  keeps_members = true

  fn rules(before: State, after: State, edit tx: Tx) {
    // A new table won't compile until it's listed here.
    State { cartons, revisions, held, seats } = after

    only_its_people = cartons.all_changes(before.cartons, (id, _, _) => before.is_open_to(tx, id))
      and revisions.all_changes(before.revisions, ((id, _), _, _) => before.is_open_to(tx, id))
      and held.all_changes(before.held, ((id, _), _, _) => before.is_open_to(tx, id))
      and seats.all_changes(before.seats, ((id, _), _, _) => before.is_open_to(tx, id))
    kept_only_its_people = tx.keeps_rule("only a carton's people can change it", only_its_people)
    proved require kept_only_its_people

    tx.guard_rule(
      "a carton has a designer",
      seats.all_changes(
        before.seats,
        ((id, _), _, _) => seats.count_by(it => it.designer_of, id) > 0,
      ),
      message: "A carton needs at least one designer.",
    )

    all_close = revisions.all_changes(before.revisions, ((id, _), _, stored) => {
      stored?.read(private_rows.read_as(id)) is some(revision)
        and inspection.problems_of(revision.design).is_empty()
    })

    kept_all_close = tx.keeps_rule("every revision makes a carton that closes", all_close)
    proved require kept_all_close

    never_changed = revisions.all_old_rows(before.revisions, _ => false)
    kept_never_changed = tx.keeps_rule("a revision is never changed", never_changed)
    proved require kept_never_changed

    // Otherwise sales staff could undo a designer's work without saving a revision.
    moves_on = cartons.all_changes(before.cartons, (id, was, now) => {
      earlier = open(was) else return true
      open(now)?.latest is some(latest)
        and (latest == earlier.latest
          or (revisions.has((id, latest)) and not before.revisions.has((id, latest))))
    })

    kept_moves_on = tx.keeps_rule("a carton only moves on to a new revision", moves_on)
    proved require kept_moves_on

    only_resized = revisions.all_changes(before.revisions, ((id, _), _, stored) => {
      before.is_designed_by(tx, id)
        or (before.latest_design(id) is some(latest)
          and open(stored) is some(revision)
          and revision.design.is_resize_of(latest))
    })

    kept_only_resized = tx.keeps_rule("sales staff change only the inside dimensions", only_resized)
    proved require kept_only_resized

    only_designers = seats.all_changes(before.seats, ((id, member), _, seat) => {
      before.is_designed_by(tx, id) or (member == tx.user_id and seat is none)
    })

    kept_only_designers =
      tx.keeps_rule("only a designer sets roles or removes others", only_designers)
    proved require kept_only_designers

    after.guard_quotas(before, edit tx)
  }
}

fn State.guard_quotas(self, before: State, edit tx: Tx) {
  tx.guard_rule(
    "a member creates at most 10,000 cartons",
    @cartons.count_by(it => it.creator, tx.user_id) <= 10_000,
    message: "You have created too many cartons.",
  )
  tx.guard_rule(
    "a carton has at most 100,000 revisions",
    @revisions.all_changes(before.revisions, ((_, number), _, _) => number <= 100_000),
    message: "This carton has too many revisions.",
  )
  tx.guard_rule(
    "a carton has at most 1,000 held edits",
    @held.all_changes(before.held, ((id, _), _, _) => @held.count_under(id) <= 1_000),
    message: "This carton has too many held edits. Withdraw some first.",
  )
}

// Whether the carton is new, or the change is for one of its people.
fn State.is_open_to(self, tx: Tx, carton: Str) -> Bool {
  not @cartons.has(carton) or @seats.has((carton, tx.user_id))
}

// Whether the carton is new, or the change is for one of its designers.
fn State.is_designed_by(self, tx: Tx, carton: Str) -> Bool {
  not @cartons.has(carton) or open(@seats.get((carton, tx.user_id)))?.role == :designer
}

// For claims: the design of one of a carton's revisions, and the one that's accepted now.
pub spec fn State.design_at(self, carton: Str, number: Int) -> Design? {
  stored = @revisions.row((carton, number)) else return none
  stored.read(private_rows.read_as(carton))?.design
}

pub spec fn State.current(self, carton: Str) -> Design? {
  stored = @cartons.row(carton) else return none
  row = stored.read(private_rows.read_as(carton)) else return none
  @design_at(carton, row.latest)
}

fn State.latest_design(self, carton: Str) -> Design? {
  latest = try open(@cartons.get(carton))?.latest
  open(@revisions.get((carton, latest)))?.design
}

// Only the rules may call this, since it reads any carton's row.
fn open<T: Copy + Owned>(stored: Private<T>?) -> T? {
  row = try stored
  try row.read(private_rows.read_as(row.owner))
}
