// Where nested templates give the same path, that's one form or subfolder. Each record has an item
// for it. The one whose template put it there owns it, and the others only look on.
//
// Nobody moves or removes what another record holds. An item whose template no longer gives its
// path is let go instead, and is placed anew if it has another. So to each record, a file that's
// missing is one that someone deleted.
part of furnisher

// `settled` means that the item needs no more attention.
type Progress = settled(Shortfall?) | unsettled

// One item's failure doesn't hold up the others.
fn Furnisher.take_turn(edit self, key: Str, edit book: Ledger) -> Shortfall? {
  wanted = @wanted(key)
  {
    if @share(key, wanted, edit book) is :settled(shortfall) { return shortfall }
    if @join(key, wanted, edit book) and @share(key, wanted, edit book) is :settled(shortfall) {
      return shortfall
    }

    before = copy @bench.record.items.get(key)?.origin
    shortfall = @attend_to(key, wanted, edit book)
    if before is some(earlier) { @announce_revision(key, earlier, edit book) }
    shortfall
  } catch e {
    if tasks.is_canceled() { fail e }
    @bench.tidy(edit book)
    (plan.need(@bench.record.items.get(key), wanted) else :new_contents, :failed("{e.reason}"))
  }
}

// Works out whose an item is, if other records have it too, or did.
fn Furnisher.share(edit self, key: Str, wanted: Wanted?, edit book: Ledger) -> Progress {
  // An item is let go only while it's there, and once another record has been made its owner.
  claim before Record.let_go(_, _) {
    last Furnisher.shared_condition returned condition
      and condition is not :absent
      and Holder.set_origin returned _
  }

  claim every other, _ in old @bench.record.items { @bench.record.items.has(other) or other == key }

  item = copy @bench.record.items.get(key) else return :unsettled
  if item.is_displaced
      or (item.origin.is_own() and (item.is_spared or plan.need(item, wanted) is none)) {
    return :unsettled
  }

  others = @holders(item.path, item.is_form(), edit book)
  origin = @true_origin(item.path, [item.origin] + others.map(it => it.item.origin))
  goal: Text? = if wanted is some(it) { it.path else item.path } else { none }
  if origin != item.origin {
    @bench.record.set_origin(key, origin.for_onlooker())
    if goal is not none and others.any(it => it.item.origin.is_own() and it.goal == goal) {
      // The owner may have nothing to update, and then only this says why a remade folder lacks it.
      is_missed = @kin.is_remade(@bench.record.folder, book) and not @bench.has(item.path)
      if not is_missed { return :settled(none) }
      return :settled((plan.need(item, wanted) else :placing, :because(:deleted)))
    }
  }

  if others.is_empty() and origin == item.origin { return :unsettled }
  course: Course = if others.is_empty() or goal == item.path {
    :keeps_it
  } else if goal is none {
    :drops_it
  } else {
    :renames_it
  }

  match plan.handover(course, @shared_condition(Item { ..item, origin })) {
    :nothing => {}
    :own => @bench.record.set_origin(key, origin)
    :leave(reason) => return :settled((:new_name, :because(reason)))
    :let_go => {
      heir = others.min_by(it => (not it.item.origin.is_own(), it.goal != item.path))
        else panic("with no others, it keeps it")
      heir.set_origin(origin, edit book)
      @bench.record.let_go(key)
      @affected.extend(others.map(it => it.relative.folder))
    }
  }

  :unsettled
}

// If another record has the path that an item is to have, makes the item an onlooker there and
// returns true. One that's being renamed gives up its own copy, if both that and the other's are
// untouched. Otherwise it keeps its old name.
fn Furnisher.join(edit self, key: Str, wanted: Wanted?, edit book: Ledger) -> Bool {
  (some(entry), some(goal)) = (@entries.get(key), wanted?.path) else return false
  is_new = not @bench.record.items.has(key)
  if @bench.record.path_of(key) == goal or not @may_have_name(entry) { return false }
  others = @holders(goal, entry.form is not none, edit book)
  is_held = not others.is_empty() or (is_new and @kin.was_deleted(@bench.folder, goal, edit book))
  if not is_held or @target(entry, goal) is not :free | :occupied { return false }

  onlooker = new_item(goal, entry, :theirs)
  if not is_new {
    origin = @true_origin(goal, others.map(it => it.item.origin))
    if @shared_condition(Item { ..onlooker, origin }) is :untouched {
      _ = @attend_to(key, none, edit book)
    }

    if @bench.record.items.has(key) {
      @held_by_kin.add(goal)
      return false
    }
  }

  @bench.record.place(key, onlooker)
  @affected.extend(others.map(it => it.relative.folder))
  true
}

// Tells the onlookers what a form now holds, since their folder may leave this one at any time.
fn Furnisher.announce_revision(self, key: Str, earlier: Origin, edit book: Ledger) {
  item = @bench.record.items.get(key) else return
  if item.origin == earlier { return }
  for other in @holders(item.path, true, edit book) {
    other.set_origin(item.origin.for_onlooker(), edit book)
  }
}

fn Furnisher.holders(self, path: Str, is_form: Bool, edit book: Ledger) -> List<Holder> {
  @kin.holders(@bench.folder, path, edit book).filter(it => it.item.is_form() == is_form)
}

// Returns what the watcher put at `path`, as its owner would record it. The records can disagree
// after a crash or a move, and then the file decides.
fn Furnisher.true_origin(self, path: Str, recorded: [Origin]) -> Origin {
  var origins = recorded.sorted_by(it => not it.is_own()).map(it => it.for_owner())
  origins.retain(it => it is not :theirs)
  origins.dedup()
  digest = if origins.size > 1 { @bench.digest(path) } else { none }
  origins.first_where(it => it is :form(written) and written.digest == digest)
    else origins.first()
    else :theirs
}

// A shared subfolder never moves, so it doesn't matter what goes on in it.
fn Furnisher.shared_condition(self, item: Item) -> Condition {
  if item.is_form() { return @bench.condition(item) }
  if @bench.has_subfolder(item.path) { :untouched } else { :absent }
}
