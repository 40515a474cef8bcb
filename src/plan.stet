// Decides what to do about each form and subfolder of a furnished folder.
import ./forms { Digest }
import ./records { Item, StepKind }

// How an item falls short of what its template asks for.
pub type Need = placing | new_contents | new_name | withdrawal

// What's at an item's recorded path. `busy` is a subfolder that isn't quiet. `spared` is
// untouched, but was there before a request.
pub type Condition = absent | untouched | edited | in_use | busy | spared

// What's at the path that the template asks for. `reserved` is another item's, and `arriving`
// is in a folder that may still be being copied in.
pub type Target = free | occupied | reserved | bad_name | no_subfolder | arriving

pub table Reason | message: Str {
  edited         | "it has been edited"
  deleted        | "it was deleted or moved"
  in_use         | "it's open, so it will be tried again"
  busy           | "something keeps writing there, so it will be tried again"
  spared         | "it was there before the folder's request"
  name_taken     | "its name is taken"
  bad_name       | "its name would be too long, or isn't allowed"
  no_subfolder   | "its subfolder was deleted or moved"
}

// `concede` records what's already at the target as the item.
pub type Action = take_step(StepKind) | concede | leave(Reason) | nothing

// What the template asks for. `path` is none if the item's subfolder has no place, and `edition`
// is none for a subfolder. A sheet's edition has no details in it.
pub data Wanted { path: Text?, edition: Digest?, is_sheet: Bool = false }

// Returns none if the item is up to date. `item` is none if it has never been placed, and `wanted`
// is none if the template no longer has it.
pub fn need(item: Item?, wanted: Wanted?) -> Need? {
  // An item that's in the record is never placed again, whatever has become of it.
  claim (result == :placing) == (item is none and wanted is not none)
  claim if item is some(had) and wanted is some(goal) and result is none {
    goal.path == had.path
      and (goal.edition is none
        or (had.origin is :form(written) and goal.edition == written.edition))
  }

  had = item else return if wanted is none { none } else { :placing }
  goal = wanted else return :withdrawal
  if goal.edition is some(edition) {
    if not (had.origin is :form(written) and written.edition == edition) { return :new_contents }
  }

  if goal.path == had.path and not had.is_displaced { none } else { :new_name }
}

pub table action(lack: Need, condition: Condition, target: Target) -> Action {
  :placing      | _          | :free                  => :take_step(:add)
  :placing      | _          | :occupied              => :concede
  :withdrawal   | :absent    | _                      => :nothing
  :withdrawal   | :untouched | _                      => :take_step(:withdraw)
  :new_contents | :untouched | _                      => :take_step(:replace)
  :new_name     | :untouched | :free                  => :take_step(:move)
  :placing      | _          | :reserved              => :leave(:name_taken)
  :placing      | _          | :bad_name              => :leave(:bad_name)
  :placing      | _          | :no_subfolder          => :leave(:no_subfolder)
  :placing      | _          | :arriving              => :leave(:busy)
  _             | :absent    | _                      => :leave(:deleted)
  _             | :edited    | _                      => :leave(:edited)
  _             | :in_use    | _                      => :leave(:in_use)
  _             | :busy      | _                      => :leave(:busy)
  _             | :spared    | _                      => :leave(:spared)
  _             | :untouched | :arriving              => :leave(:busy)
  _             | :untouched | :occupied or :reserved => :leave(:name_taken)
  _             | :untouched | :bad_name              => :leave(:bad_name)
  _             | :untouched | :no_subfolder          => :leave(:no_subfolder)
}

// Nothing is done to an item that someone has edited, deleted or opened.
claim every lack: Need, condition: Condition, target: Target {
  if lack is not :placing and condition is not :untouched {
    action(lack, condition, target) is :leave(_) | :nothing
  }
}

// Only an item that was never placed is added, and nothing is put where something else is.
claim every lack: Need, condition: Condition, target: Target {
  (action(lack, condition, target) is :take_step(:add)) == (lack is :placing and target is :free)
    and (action(lack, condition, target) is not :take_step(:move) or target is :free)
}

// An untouched form is always brought up to date, if its name is free.
claim every lack: Need { action(lack, :untouched, :free) is :take_step(_) }

// Whatever is left as it is has a reason, unless it's both unwanted and gone.
claim every lack: Need, condition: Condition, target: Target {
  (action(lack, condition, target) is :nothing) == (lack is :withdrawal and condition is :absent)
}

// What a template does with a path that nested templates share. One that nobody else has
// `keeps_it`.
pub type Course = keeps_it | drops_it | renames_it

// `let_go` leaves the file to the others, and forgets the item.
pub type Handover = own | let_go | leave(Reason) | nothing

// What to do about such an item, unless its owner is another template that wants the same of it.
pub table handover(course: Course, condition: Condition) -> Handover {
  _           | :absent    => :nothing
  :keeps_it   | _          => :own
  :drops_it   | _          => :let_go
  :renames_it | :untouched => :let_go
  :renames_it | :edited    => :leave(:edited)
  :renames_it | :in_use    => :leave(:in_use)
  :renames_it | :busy      => :leave(:busy)
  :renames_it | :spared    => :leave(:spared)
}

// A deleted item is never forgotten, and only an untouched one is placed again under a new name.
claim every course: Course, condition: Condition {
  if handover(course, condition) is :let_go {
    condition is not :absent and (course is :drops_it or condition is :untouched)
  }
}
