# Notes

## Open questions
SPEC.md is a short brief, so these were decided here.
- **When does a search look?** At the end of its hour. A bag that lands during the hour is found, and one that flies out during the hour is missed.
- **Does a caught bag still have to reach the ship?** No. Catching it wins, even in the hour that ends as the ship sails.
- **What does "leaves time to win" promise?** More than that a lucky guess could win. A player who reads the records can be certain of a shed before the ship sails.
- **May the player count on today's booked bags flying?** Yes, and the case file says so. Otherwise a hasty crew might make room on a full plane, and some cases could need a guess.
- **Should a search's report be kept?** It's shown once, so an Enter that's meant to skip the replay can put it away unread. No case needs it. The case file could list the reports.
- **Should q ask first?** It quits at once, and it's next to w. The case can be dealt again by its number, but the pencil marks are lost.
- **What should s offer when no island is picked?** A wait, so s and Enter spend an hour with no search. It could offer nothing until a shed is chosen.
- **What should a terminal under 80 by 24 show?** Whatever fits, and at 77 columns a sheet's weights don't. It could ask for a larger window.

## Rules that must always hold
1. The suitcase only moves on a listed flight, and only as the habits that I'm shown allow.
2. A load sheet's count and weight are those of the bags that were really aboard.
3. Reading never costs me time, and a search costs exactly one hour.
4. Every case can be won from the records, before the ship sails and without guessing.
5. A search finds the suitcase if it's in that shed when the hour ends, and never otherwise.
6. I can't see a load sheet before its plane has left.

## Other rules
- A hasty crew unloads about half of the strays that it could. Those slips are fixed when the case is dealt, and nothing that the player does changes where a bag goes.
- No booked bag goes astray except those in the case file, and those all did before today. Other people's strays are never claimed.
- In every case the suitcase flies during the first hour, and again in a later one.
- A careful player can win with two hours to spare as a Trainee, one as an Agent, and perhaps none as Chief.
- A twin weighs the same as the suitcase. Up to the winning search, the sheets never leave it unclear which is which to someone who follows both.
- No two planes take off or land in the same minute, and none does on the hour.
- A catch at the second search earns two stars, and a later one earns one. Waiting costs none.
- A search that misses gives the weights of the other strays in that shed.
- A leg that a missing bag was booked on gives its "Room if all fly", and not its "Room for strays", since that bag may have come off and left more.
- An island's filter shows both its departures and, dimmed, its arrivals.
- Nothing is saved. A level and a case number always give the same case.
