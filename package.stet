stet 55 sha384:26ddffcae810c9e652173bd82c143449b901fbec22662ef3d37be99e9c436ea6b13803723d2f2c6d0cbd96cded67af8a

// The policy file names the logs' folders, and the program can change no others. A process's
// fdinfo shows whether it's the one that has a log open, and its status gives its real user.
limits src/main.stet
  may read args, /proc/*/fdinfo, /proc/*/status
  may edit config
