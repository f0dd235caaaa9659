stet 56 sha384:658c0ceddce032c2ec93ad0d6c2df790ca35b82e3f3ce2910de0543e517042ed50e513aa28f6096ac7d51be6bb79e9c1

// The sites that the page may load from or send to. It checks each address against this as it runs (stet doc NEEDS, Pages).
limits site
  may connect to self

  // A valley's level and number are on show, so any code that could make it could read its dates.
  only site/src/rules/expedition may use site/src/rules/valley.Valley.new
  only site/src/rules/valley may use random.stream, site/src/rules/history.invent
  only site/src/rules/valley may use site/src/rules/summers.plan, site/src/rules/glacier.form

  // So could any code that played on in a copy of the expedition, or in a logbook of its own.
  only site/src/game, site/src/rules/logbook may use site/src/rules/expedition.Expedition.new
  only site/src/game, site/src/rules/logbook, site/src/rules/secrecy may use site/src/rules/expedition.Expedition.drill
  only site/src/game, site/src/rules/logbook may use site/src/rules/expedition.Expedition.name_year
  only site/src/game may use site/src/rules/logbook.Logbook.replay

  // Or any code that wrote an answer into the save, and then put the old one back.
  only site/src/game may use Storage

  // Only the form can spend the player's one try.
  only site/src/answer may use site/src/game.name_year

  // Only the drill spends cores, and only a new expedition brings fresh ones.
  only site/src/drill_site may use site/src/game.drill
  only site/src/setup may use site/src/game.begin

  // An upgrade of Stet could change what these draw, and every valley with it.
  nobody may use random.Rng.between, random.Rng.chance

ui site/
