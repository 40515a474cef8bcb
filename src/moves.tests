fn after(events: [(unix.ChangeKind, Int, Str)]) -> Moves {
  var moves = Moves()
  for (kind, move_id, path) in events {
    moves.notice(path, unix.Change { id: 0, kind, is_folder: true, move_id })
  }

  moves
}

expect after([(:moved_here, 1, "a")]).is_from_outside("a/b")
expect not after([(:moved_away, 1, "a"), (:moved_here, 1, "b")]).is_from_outside("b")

expect after([(:moved_here, 1, "a"), (:moved_away, 2, "a"), (:moved_here, 2, "b")])
  .is_from_outside("b")

expect not after([(:moved_here, 1, "a"), (:removed, 0, "a"), (:created, 0, "a")])
  .is_from_outside("a")
