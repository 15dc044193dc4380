stet 55 sha384:26ddffcae810c9e652173bd82c143449b901fbec22662ef3d37be99e9c436ea6b13803723d2f2c6d0cbd96cded67af8a

// All that this program may access. If its code needs more, stet check says what to add.
limits src/main.stet
  may listen on $--listen
  may read $BACKUP_SENT
  may edit $--data, data

  nobody may use saved_state.Tx.skip_proof

  // These are the only ways to see inside a boulder.
  only src/actions may use src/stone.Boulder.shine
  only src/work may use src/stone.Boulder.expose
  only src/work, src/carvers may use src/stone.Boulder.inspect
  only src/work, src/audit may use src/carvers.auction
  only src/audit may use src/stone.Boulder.has_same_interior
