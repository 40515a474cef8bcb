stet 55 sha384:26ddffcae810c9e652173bd82c143449b901fbec22662ef3d37be99e9c436ea6b13803723d2f2c6d0cbd96cded67af8a

// All that this program may access. If its code needs more, stet check says what to add.
limits src/main.stet
  may edit $1
  // It locks each folder above ROOT, and looks for Templates in one that's already locked. Allowing a
  // folder allows all that's in it, so reading is confined as the program is built instead: by the
  // `only` lines, and by claims in src/main.stet and src/locks.stet.
  may read anything
  only src/main may use io.Folder.open_to_edit, file_watch.watch_tree, system.time_zone, src/locks.stet
  only src/locks may use io.Folder.open_to_read, io.real_path
