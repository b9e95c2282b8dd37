stet 55 sha384:26ddffcae810c9e652173bd82c143449b901fbec22662ef3d37be99e9c436ea6b13803723d2f2c6d0cbd96cded67af8a

// All that this program may access. If its code needs more, stet check says what to add.
// `.` is only there so that a search can ask for the current folder's path, for a relative --in.
limits src/main.stet
  may read args, /proc/self/mountinfo, .
  may edit $1
