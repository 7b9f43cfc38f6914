stet 55 sha384:26ddffcae810c9e652173bd82c143449b901fbec22662ef3d37be99e9c436ea6b13803723d2f2c6d0cbd96cded67af8a

// All that this program may access. If its code needs more, stet check says what to add.
limits src/main.stet
  // A file is edited wherever its links lead, and the plugins are whatever the user names.
  may edit anything
  may run anything
  // src/background only starts another copy of this program.
  only src/background, src/plugins may use programs
  // This keeps other modules from writing the author's file behind Document's back.
  only src/copies, src/documents, src/store may use files except files.read
  only src/copies, src/documents, src/names, src/store may use files.read
  only src/copies, src/documents, src/main, src/names may use system.any_path

// This test script stands in for an editor, in an empty folder of its own.
limits test/moved.stet
  may edit .
  may run anything
  only test/moved may use programs
  only test/moved may use files, files.read
