stet 55 sha384:26ddffcae810c9e652173bd82c143449b901fbec22662ef3d37be99e9c436ea6b13803723d2f2c6d0cbd96cded67af8a

// All that this program may access. If its code needs more, stet check says what to add.
limits src/main.stet
  may listen on ($HOST or 127.0.0.1):($PORT or 8080)
  may read $BACKUP_SENT
  // `including` lets an operator link a subfolder to another disk, which they name in MORE_DATA.
  may edit ($DATA or data) including $MORE_DATA

  // Only the allocation code moves beds, and only access.stet opens a party's identity.
  only src/access may use private_rows.read_as
  only src/allocation may use src/shelter.Room.with_party, src/shelter.Room.without_party

  // A rule checks that a change of role leaves a coordinator. It wouldn't see the others.
  only src/routes/people may use members.set_role, members.allowed_by_app
  nobody may use members.disable, members.remove_account, members.delete_account

  // main catches up as it starts. A route that did this would go around the proof of the line.
  only src/main may use saved_state.Database.change

  // Each of these would go around a proof.
  nobody may use saved_state.Tx.skip_proof
  nobody may use private_rows.Private.read_for_index
