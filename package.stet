stet 55 sha384:26ddffcae810c9e652173bd82c143449b901fbec22662ef3d37be99e9c436ea6b13803723d2f2c6d0cbd96cded67af8a

// All that this program may access. If its code needs more, stet check says what to add.
limits src/main.stet
  may listen on ($HOST or 127.0.0.1):($PORT or 8080)
  may read $BACKUP_SENT
  // `including` lets an operator link a subfolder to another disk, which they name in MORE_DATA.
  may edit ($DATA or data) including $MORE_DATA
  // Only the coordinator's routes can see or change who is approved.
  only src/approvals may use src/state.State.all_approvals, src/state.State.set_approval
  only src/list_runner, src/picks, src/swaps may use src/state.State.may_live_in
  only src/storage may use src/list_runner.run_due_lists
  // So that no route's keys use up the room that's left when memory is full.
  only src/storage may use saved_state.Database.write
  // So that the rules are proved of every route.
  nobody may use saved_state.Tx.skip_proof
