// Who may do what. A higher role includes the lower ones, and researchers need no account.
import server/http
import server/verbs

pub const photographer = 1
pub const curator = 2
pub const admin = 3

// The first account's role. An account can only be changed from a higher role, so without this an
// admin who had left couldn't be disabled. Every level above it is an owner's too: see
// `next_owner`.
pub const owner = 4

// Returns the level of an owner who's added as the server starts, given every account's.
pub fn next_owner(levels: [Int]) -> Int {
  claim result >= owner and every level in levels { level < result }

  highest = levels.max() else return owner
  max(owner, highest + 1)
}

pub type Photographer = verbs.HasRole<Text, photographer>
pub type Curator = verbs.HasRole<Text, curator>
pub type Admin = http.Staff<Text>  // main sets the server's `staff_role` to `admin`.
