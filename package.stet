stet 55 sha384:26ddffcae810c9e652173bd82c143449b901fbec22662ef3d37be99e9c436ea6b13803723d2f2c6d0cbd96cded67af8a

// All that this program may access. If its code needs more, stet check says what to add.
limits src/main.stet
  may run nothing
  may edit $HOME/.local/state/jelly-bell, $XDG_STATE_HOME/jelly-bell
  may read args
  only src/ghost_file may use files except files.read
  only src/ghost_file, src/plan_file, src/special_files may use files.read

// This script plants a named pipe for the game to find.
limits test/run.stet
  only test/run may use files
  only test/run may use files.read
