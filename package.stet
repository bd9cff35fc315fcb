stet 55 sha384:26ddffcae810c9e652173bd82c143449b901fbec22662ef3d37be99e9c436ea6b13803723d2f2c6d0cbd96cded67af8a

// All that this program may access. If its code needs more, stet check says what to add.
limits src/main.stet
  may read args
  may edit $--dir, $LABBENCH_DIR, ./bench, /dev/pts
  may listen on $--dir, $LABBENCH_DIR, ./bench
  // The control software is whatever the command line names, and could connect anywhere. This
  // program's own code connects only to a run's control socket.
  may run anything
  may connect to anything
  only src/control may use net.connect_at
  only src/controller may use exec.any_program
  only src/run_folder may use system.any_path
  // A path may have come to lead into another run's folder.
  nobody may use io.remove, io.rename, file_details.make_symlink
