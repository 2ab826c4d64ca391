stet 55 sha384:26ddffcae810c9e652173bd82c143449b901fbec22662ef3d37be99e9c436ea6b13803723d2f2c6d0cbd96cded67af8a

// All that this program may access. If its code needs more, stet check says what to add.
limits src/main.stet
  // `args` leaves out the PATH of a SITE=PATH, and `config` takes minutes to allow thousands.
  may read anything
  // With no opt-out, data can't name a file. So the command line chooses every one that's opened.
  nobody may use other opt-outs
  only src/csv_file, src/log_file may use files
