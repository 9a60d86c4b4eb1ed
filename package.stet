stet 55 sha384:26ddffcae810c9e652173bd82c143449b901fbec22662ef3d37be99e9c436ea6b13803723d2f2c6d0cbd96cded67af8a

// All that this program may access.
limits src/main.stet
  may listen on ($HOST or 127.0.0.1):($PORT or 8080)
  may connect to $DATABASE_URL

  // One file says which rows a statement can reach. Plain SQL can reach any.
  only src/access may use server/tables
  only src/journal may use src/access.events, src/access.event_counter
  nobody may use db.unchecked

  // Only the inspectors' routes can clear anything.
  only src/rules/load, src/rules/lot may use src/rules/clearance.Clearance.clear
  only src/checks may use src/rules/lot.Lot.pass_inspection, src/rules/load.Load.pass_inspection
  only src/checks may use src/rules/load.Load.pass_island_inspection
  only src/checks may use src/marking.reopen_room, src/marking.reopen_boat

  // Nor can any other end a carrier.
  only src/rules/load, src/rules/lot may use src/rules/clearance.Clearance.treat
  only src/treatment may use src/rules/lot.Lot.treat, src/rules/load.Load.treat

  // A place is only infested along with exposing what's in it.
  only src/tracing may use src/marking.make_room_infested, src/marking.make_boat_infested
