stet 55 sha384:26ddffcae810c9e652173bd82c143449b901fbec22662ef3d37be99e9c436ea6b13803723d2f2c6d0cbd96cded67af8a

limits src/main.stet
  may edit $1
  may read $--accept
  // `$--checker` would only allow the last of several. A page can't choose a program even so, since
  // that takes an opt-out.
  may run anything
  only src/checker may use programs
  nobody may use exec.any_program
