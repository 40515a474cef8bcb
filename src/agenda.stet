// When each folder is next attended to. One that has changed waits until it's been quiet for the
// settle time, but it gets a turn in the end even if it never is.
import ./identity { FolderId }

// How many settle times activity may put off a turn.
pub const patience = 10

type Turn = at(MonotonicTime) | once_quiet(Spell)

// A run of changes, with less than the settle time between them.
data Spell { quiet_at: MonotonicTime, overdue_at: MonotonicTime }

fn Turn.time(self) -> MonotonicTime {
  match self {
    :at(time) => time
    :once_quiet(spell) => min(spell.quiet_at, spell.overdue_at)
  }
}

pub type Agenda { settle: Duration, turns: Map<FolderId, Turn> = Map() }

pub fn Agenda.new(settle: Duration) -> Agenda { Agenda { settle } }

// Whether changes can't put the folder's turn off beyond `limit`.
spec fn Agenda.is_bound_by(self, id: FolderId, limit: MonotonicTime) -> Bool {
  @turns.get(id) is some(:once_quiet(spell)) and spell.overdue_at <= limit
}

// Notes that something has changed in a folder.
pub fn Agenda.stir(edit self, id: FolderId, now: MonotonicTime) {
  // The first change sets a limit of ten settle times, and no later one moves it.
  claim (old @turns).get(id) is some(:once_quiet(_)) or @is_bound_by(id, now + @settle * 10)
  claim every other: FolderId, limit: MonotonicTime {
    if (old self).is_bound_by(other, limit) { @is_bound_by(other, limit) }
  }

  overdue_at = if @turns.get(id) is some(:once_quiet(spell)) {
    spell.overdue_at
  } else {
    now + @settle * patience
  }

  @turns[id] = :once_quiet(Spell { quiet_at: now + @settle, overdue_at })
}

// Keeps changes from putting a busy folder's next turn off beyond `limit`.
pub fn Agenda.hurry(edit self, id: FolderId, limit: MonotonicTime) {
  claim if (old @turns).get(id) is some(:once_quiet(_)) { @is_bound_by(id, limit) }

  // No turn is put off, and no busy folder is taken for a quiet one.
  claim every other: FolderId, time: MonotonicTime {
    (@is_bound_by(other, time) or not (old self).is_bound_by(other, time))
      and @is_busy(other, time) == (old self).is_busy(other, time)
  }

  if @turns.get(id) is some(:once_quiet(spell)) and limit < spell.overdue_at {
    @turns[id] = :once_quiet(Spell { ..spell, overdue_at: limit })
  }
}

// Gives a folder a turn at `time`, unless it's waiting to be quiet.
pub fn Agenda.call(edit self, id: FolderId, time: MonotonicTime) {
  claim every other: FolderId, limit: MonotonicTime {
    if (old self).is_bound_by(other, limit) { @is_bound_by(other, limit) }
  }

  if @turns.get(id) is not some(:once_quiet(_)) { @turns[id] = :at(time) }
}

pub fn Agenda.next_turn(self) -> MonotonicTime? { @turns.map((_, turn) => turn.time()).min() }

pub fn Agenda.ready(self, now: MonotonicTime) -> List<FolderId> {
  claim every id, _ in @turns {
    if @is_bound_by(id, now) { result.has(id) }
  }

  @turns.filter_map((id, turn) => if turn.time() <= now { id } else { none })
}

// A folder that's still busy keeps its place, to have another turn once it's quiet.
pub fn Agenda.begin_turn(edit self, id: FolderId, now: MonotonicTime) {
  claim if (old self).is_busy(id, now) {
    @is_busy(id, now) and @is_bound_by(id, now + @settle * 10)
  }

  if @turns.swap_remove(id) is some(:once_quiet(spell)) and spell.quiet_at > now {
    @turns[id] = :once_quiet(Spell { ..spell, overdue_at: now + @settle * patience })
  }
}

pub fn Agenda.is_busy(self, id: FolderId, now: MonotonicTime) -> Bool {
  @turns.get(id) is some(:once_quiet(spell)) and spell.quiet_at > now
}
