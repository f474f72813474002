stet 55 sha384:26ddffcae810c9e652173bd82c143449b901fbec22662ef3d37be99e9c436ea6b13803723d2f2c6d0cbd96cded67af8a

// All that this program may access. If its code needs more, stet check says what to add.
limits src/main.stet
  may run nothing
  // Only an overloaded slab may slide, and this is the module that checks.
  only src/hill may use src/ground.Ground.slide
  // A flush has to be paid for, and this is the module that pays.
  only src/camp may use src/hill.Hill.flush_drains
  // A game depends only on its seed and its moves, so its rules can't reach a clock or fresh dice.
  only src/main, src/view, src/advice_line, src/controls, src/dialogs, src/header, src/report, test/run may use ports
  only src/main may use Random
