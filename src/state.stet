// What the server saves, and the rules that it follows. Rows are held in memory, and each change is
// synced to a log on disk before the reply is sent.
import server/members
import server/saved_state
import server/store
import ../share/weeks { Kind, Week }
import ./roles { Role }

// A form shows the message that follows each `where`.
pub type UserName = Text
  where not it.is_blank() and it.char_count() <= 100, "Enter a name of up to 100 characters."

pub type WeekNote = Text where it.char_count() <= 200, "Keep the note to 200 characters."

// A week that the manager has put on offer. The note is for doctors, and isn't public.
pub data Posting { kind: Kind, note: WeekNote = "" }

pub type State {
  pub names: store.Table<Text, UserName> = store.Table(),  // by account id
  pub postings: store.Table<Week, Posting> = store.Table(),
}

pub State is store.Tables

pub const database = saved_state.Database<State>.new()

// People sign in with an email address that they've shown is theirs. Their session is in a cookie.
pub const store_options: saved_state.Options = saved_state.Options {
  members: members.Options {
    token_transport: :cookie,
    names: :confirmed_emails,
    top_role: Role.manager.rank(),  // so that a manager who leaves can be removed by another
  },
}

pub State is saved_state.Stored {
  keeps_members = true
  keeps_jobs = true
  staff_role = Role.manager.rank()

  // This runs after every change, whichever mutation or job made it. If a rule is broken, nothing
  // is saved. Each `proved require` has `stet prove` show that no change ever does break it.
  fn rules(before: State, after: State, edit tx: saved_state.Tx) {
    State { names, postings } = after
    is_manager = tx.role >= Role.manager.rank()

    only_own_name = names.all_changes(before.names, (id, _, _) => id == tx.user_id)
    tx.guard_rule("only a manager can set someone else's name", only_own_name or is_manager)

    by_manager = postings.all_changes(before.postings, (_, _, _) => is_manager)
    kept_postings = tx.keeps_rule("only a manager posts, marks or withdraws a week", by_manager)
    proved require kept_postings
  }
}
