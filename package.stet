stet 55 sha384:26ddffcae810c9e652173bd82c143449b901fbec22662ef3d37be99e9c436ea6b13803723d2f2c6d0cbd96cded67af8a

// All that this program may access. If its code needs more, stet check says what to add.
limits src/main.stet
  may listen on ($HOST or 127.0.0.1):($PORT or 8080)
  may read $BACKUP_SENT
  // `including` lets an operator link a subfolder to another disk, which they name in MORE_DATA.
  may edit ($DATA or data) including $MORE_DATA
  nobody may use saved_state.Tx.skip_proof

  // Posts reach the board only through State's methods, which are what the proofs are about.
  only src/state may use src/board.Board.write, src/link.Link.make_bundle
  only src/state may use src/link.Link.receive, src/link.Link.release
  only src/link may use src/board.Board.show

  // A file's bytes leave only in an export, or in a download that has checked their hash.
  only src/state may use src/contents.Contents.read

  // Only an import sets or clears `diverged`.
  only src/importing may use src/split.Split.report, src/split.Split.clear

  // Either of these would get around the order of operators.
  nobody may use members.allowed_by_app, members.set_role
