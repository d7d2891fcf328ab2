// The stored data. Each change is synced to disk before its response is sent.
import error
import server/saved_state { Tx }
import server/store
import ./schedule { Schedule }

const id_letters = ascii_set("abcdefghijklmnopqrstuvwxyz0123456789-_")

// An id that staff choose. It has no capitals, so that there's only one way to spell it.
pub type Id = Text
  where 1 <= it.size <= 64 and it.skip(0, id_letters) == it.size,
    "must be 1 to 64 lower-case letters, digits, hyphens or underscores"

pub type Name = Text where not it.is_blank() and it.size <= 200, "must be 1 to 200 bytes of text"

pub data Enrollment { name: Name, token_hash: Text }
pub data EnrollmentIndexes { token_hash: store.Index<Text> }

pub EnrollmentIndexes is store.Indexes<Text, Enrollment> {
  fn add_keys(edit self, _student: Text, row: Enrollment) { @token_hash.add_unique(row.token_hash) }
}

pub const max_beds = 50
pub type Beds = Int where 1 <= it <= max_beds

// `accessible` means that at least one of its rooms is.
pub data Suite { name: Name, beds: Beds, accessible: Bool }

pub type State {
  pub students: store.Table<Text, Enrollment, store.InMemory, EnrollmentIndexes> = store.Table(),
  pub suites: store.Table<Text, Suite> = store.Table(),
  pub schedule: Schedule? = none,
}

pub State is store.Tables

pub const database = saved_state.Database<State>.new()

pub State is saved_state.Stored {
  fn rules(_before: State, _after: State, edit _tx: Tx) {}

  // A token may be replaced while a request that used it is still running.
  fn check_caller(self, user: saved_state.AppUser, _now: Moment) {
    hash = user.key_hash else return
    if @students.get(user.id)?.token_hash != hash {
      fail error.new(401, "that token has been replaced", code: "token_replaced")
    }
  }
}

pub fn State.name_of(self, student: Str) -> Text {
  @students.get(student)?.name else panic("students are never removed")
}
