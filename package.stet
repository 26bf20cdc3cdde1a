stet 56 sha384:658c0ceddce032c2ec93ad0d6c2df790ca35b82e3f3ce2910de0543e517042ed50e513aa28f6096ac7d51be6bb79e9c1

// The sites that the page may load from or send to. It checks each address against this as it runs (stet doc NEEDS, Pages).
limits site
  may connect to self
  // A capsule that's built from a serial number has its real wiring, which no view may work out.
  only site/src/rules/mission may use site/src/rules/shipyard.build
  // Nor may one read it from the saved text.
  only site/src/game, site/src/sound may use Storage
  only site/src/game, site/src/sound may use json.encode, json.encode_to, json.encode_deep, json.encode_deep_to, json.encode_raw, json.any_encode
  // Nor play a copy of the mission. Add a question here only once the proof of secrecy covers it.
  only site/src/game, site/src/rules/ may use site/src/rules/mission.stet except site/src/rules/mission.Mission.answer, site/src/rules/mission.Mission.has_test_left, site/src/rules/mission.Mission.hull, site/src/rules/mission.Mission.is_third_star_in_reach, site/src/rules/mission.Mission.is_under_way, site/src/rules/mission.Mission.price_of, site/src/rules/mission.Mission.reading_for, site/src/rules/mission.Mission.refusal, site/src/rules/mission.Mission.spent, site/src/rules/mission.Mission.stars, site/src/rules/mission.Mission.tank
  // However a mission begins, it has the limit that the records give its capsule.
  only site/src/rules/records may use site/src/rules/mission.Mission.new
  // A chart's cheapest survey is kept for the debrief.
  only site/src/panels/debrief, site/src/rules/ may use site/src/rules/chart.Chart.cheapest_survey

ui site/
