stet 55 sha384:26ddffcae810c9e652173bd82c143449b901fbec22662ef3d37be99e9c436ea6b13803723d2f2c6d0cbd96cded67af8a

// All that this program may access. If its code needs more, stet check says what to add.
limits src/main.stet
  may listen on $--listen

  // A token is made where a seat is given out, and becomes text only on its way to that client.
  only src/matches may use src/tokens.mint
  only src/protocol may use src/tokens.Token.spell_out
  only src/outboxes may use src/protocol.format_notice
  only src/main, src/journal may use Log
  only src/hub may use src/journal.record
