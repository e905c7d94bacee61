// Who may do what. A higher role includes the lower ones, and researchers need no account.
import server/http
import server/verbs

pub const photographer = 1
pub const curator = 2
pub const admin = 3

// The first account's role. An account can only be changed from a higher role, so without this an
// admin who had left couldn't be disabled.
pub const owner = 4

pub type Photographer = verbs.HasRole<Text, photographer>
pub type Curator = verbs.HasRole<Text, curator>
pub type Admin = http.Staff<Text>  // main sets the server's `staff_role` to `admin`.
