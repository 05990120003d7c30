stet 55 sha384:26ddffcae810c9e652173bd82c143449b901fbec22662ef3d37be99e9c436ea6b13803723d2f2c6d0cbd96cded67af8a

// The manifest chooses the scripts and the folders that they run in, so those can't be listed here.
limits src/main.stet
  may read anything
  may edit $--out, $--cache
  may run anything
  only src/pool, src/log_buffer may use programs  // The log needs it to open standard error.
