stet 55 sha384:26ddffcae810c9e652173bd82c143449b901fbec22662ef3d37be99e9c436ea6b13803723d2f2c6d0cbd96cded67af8a

// All that this program may access. If its code needs more, stet check says what to add.
limits src/main.stet
  // The treaty file names the programs, and they run in its folder, which may be anywhere.
  may read anything
  may edit $2
  may run anything
  only src/interpreters, src/programs, src/sandbox may use programs
