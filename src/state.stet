// The stored data. Each change is synced to disk before its response is sent.
import server/saved_state { Tx }
import server/store

const id_letters = ascii_set("abcdefghijklmnopqrstuvwxyz0123456789-_")

// An id that staff choose. It has no capitals, so that there's only one way to spell it.
pub type Id = Text
  where 1 <= it.size <= 64 and it.skip(0, id_letters) == it.size,
    "must be 1 to 64 lower-case letters, digits, hyphens or underscores"

pub type Name = Text where not it.is_blank() and it.size <= 200, "must be 1 to 200 bytes of text"

pub const max_beds = 50
pub type Beds = Int where 1 <= it <= max_beds

// `accessible` means that at least one of its rooms is.
pub data Suite { name: Name, beds: Beds, accessible: Bool }

pub type State { pub suites: store.Table<Text, Suite> = store.Table() }
pub State is store.Tables

pub const database = saved_state.Database<State>.new()

pub State is saved_state.Stored {
  fn rules(_before: State, _after: State, edit _tx: Tx) {}
}
