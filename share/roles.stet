// Each account has one role, which is saved as its rank (`user.role`). An export that takes `Staff`
// in place of `User` refuses anyone who isn't an editor or an admin.
import calls

pub table Role | label: Str {
  checker      | "Checker"
  translator   | "Translator"
  editor       | "Editor"
  admin        | "Admin"
}

// The gap is for roles that are added later, since a saved rank can't change its meaning.
pub table Role.rank(self) -> Int {
  :checker    => 0
  :translator => 1
  :editor     => 2
  :admin      => 5
}

// An admin is an editor too.
pub fn Role.is_editor(self) -> Bool { self is :editor | :admin }

pub table with_rank(rank: Int) -> Role {
  1    => :translator
  2    => :editor
  5    => :admin
  else => :checker
}

pub fn check_at_least(rank: Int, least: Role) {
  if rank < least.rank() { fail calls.forbidden("Only an {least.name} can do that.") }
}
