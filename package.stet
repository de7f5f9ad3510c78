stet 55 sha384:26ddffcae810c9e652173bd82c143449b901fbec22662ef3d37be99e9c436ea6b13803723d2f2c6d0cbd96cded67af8a

// All that this program may access. If its code needs more, stet check says what to add.
limits src/main.stet
  may read args
  may edit $1
  // A record only changes through the store, which has to prove that the change is fair.
  only src/store may use src/journal.commit
  only src/journal may use src/folder.LockedFolder.save_entry, src/folder.LockedFolder.save_record
  only src/journal may use src/folder.LockedFolder.save_space, src/folder.LockedFolder.remove_entry
  // Whoever locks a record has to finish any change to it that was left half done.
  only src/journal may use src/folder.SharedFolder.lock, src/folder.SharedFolder.lock_all
