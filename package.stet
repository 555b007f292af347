stet 55 sha384:26ddffcae810c9e652173bd82c143449b901fbec22662ef3d37be99e9c436ea6b13803723d2f2c6d0cbd96cded67af8a

// All that this program may access. If its code needs more, stet check says what to add.
limits src/main.stet
  only src/main may use Stdout

  // The firmware knows nothing of the simulator, and only the proved run-ahead splits its tick.
  only src/main, src/trace, src/bench, src/scout may use src/machine.stet
  only src/firmware/, src/scout may use src/firmware/controller.stet
  only src/bench may use src/firmware/drive.Drive.supervise, src/firmware/drive.Drive.catch_up
