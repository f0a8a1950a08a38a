// Who may see and do what. An export that takes `Staff` is for coordinators and admins, and every
// other test of who the user is goes here.
import server/backend { User }
import ./roles { Role }

pub fn is_coordinator(user: User) -> Bool { user.role >= Role.coordinator.rank() }
pub fn is_admin(user: User) -> Bool { user.role >= Role.admin.rank() }
