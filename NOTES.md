# Notes

## Rules that must always hold
1. The suitcase only moves on a listed flight, and only as the habits that I'm shown allow.
2. A load sheet's count and weight are those of the bags that were really aboard.
3. Reading never costs me time, and a search costs exactly one hour.
4. Every case can be won from the records, before the ship sails and without guessing.
5. A search finds the suitcase if it's in that shed when the hour ends, and never otherwise.
6. I can't see a load sheet before its plane has left.
7. An hour is only spent by Enter on an order that I chose. One that I type ahead counts, even if the orders weren't drawn in between.
8. However my keys arrive, none puts my case away or quits before its ending has been shown, except Ctrl-C, or a `y` that answers the question.
9. The case file tells me just what my searches reported, and nothing more about where a bag is.
10. The notebook, the sum and `f` use only my marks and what I've been shown, never a closed sheet or where a bag really is.
11. If each bag's marks are its true legs from the start, with none skipped, nothing is queried.
12. Nothing that I do with the pencils, the notebook or `f` costs time or moves a bag.
13. If every mark that I've made is right, `f` never passes over a leg that the pencil's bag really flew.
14. The handbook settles which bag an overweight plane leaves, whenever the suitcase is one of them.

## Other rules
- A search looks at the end of its hour. A bag that lands during the hour is found, and one that flies out during the hour is missed.
- A catch wins, even in the hour that ends as the ship sails. The bag doesn't have to reach the ship.
- "Time to win" means without guessing: a player who reads the records can be certain of a shed before the ship sails.
- Today's booked bags all fly, and the case file says so.
- A hasty crew unloads about half of the strays that it could. Those slips are fixed when the case is dealt, and nothing that the player does changes where a bag goes.
- No booked bag goes astray except those in the case file, and those all did before today. Other people's strays are never claimed.
- In every case the suitcase flies during the first hour, and again in a later one.
- A stray stays a stray, even on its own flight or at the island that it was booked to, and the handbook says so. So the case file only says of the suitcase that "It went astray."
- A careful player can win with two hours to spare as a Trainee, one as an Agent, and perhaps none as Chief.
- A twin weighs the same as the suitcase. Up to the winning search, the sheets never leave it unclear which is which to someone who follows both.
- Between the suitcase and another stray of the same weight, an overweight plane leaves the suitcase first. Until the suitcase has gone astray it's a booked bag, so any stray is left before it, even its twin.
- No two planes take off or land in the same minute, and none does on the hour.
- A catch at the second search earns two stars, and a later one earns one. Waiting costs none.
- A search that misses gives the weights of the other strays in that shed.
- A leg that a missing bag was booked on gives its "Room if all fly", and not its "Room for strays", since that bag may have come off and left more.
- An island's filter shows both its departures and, dimmed, its arrivals. `n` goes to the first listed leg that hasn't left, even if that's an arrival.
- The clock, the sailing and every hour's square always show whole, with a space before the clock. A case number that has no room is shortened with `…`.
- The case file ends with "Your searches": a line for each search that missed, oldest first, with the time that it ended and the words of its report. It starts with the first miss. Waits aren't listed, and a miss in the last hour is. When the case file or the handbook has to scroll, its key line says how.
- An ending, won or lost, has been shown once it has been on the screen for one second in all, whether its replay was skipped or ran out. Time under q's question or the small window's notice doesn't count, and nor does time away by Ctrl-Z. Until then, `n` and Esc do nothing there, and aren't kept for later. A second visit has no wait.
- From the opening of a case until its ending has been shown, q asks first. The question gives the level and the whole case number, and says that the pencil marks will be lost. `y` quits with exit code 0, and any other key only puts the question away. Ctrl-C and signals never ask.
- With an island picked, s offers to search it. With none, the orders open with nothing chosen and say to choose one. Enter then does nothing, ↓ chooses Avoa and ↑ the wait. The desk's key line shows `w wait` while the case is open.
- Under 80 columns or 24 rows, there's only a notice of the size that's needed and the size that there is, wrapped to fit. No key reaches the game, though q and Ctrl-C work. Once there's room, the player is back where they were.
- A replay waits while the question or that notice is up. In a small window, the question takes the notice's place.
- The case file letters the suitcase A, and the other bags B onward, lightest first. A case starts with A's pencil and no marks. A mark is for one bag, on a leg that's due or flown. The list shows its letter, or `+` for several.
- An opened sheet's "Unexplained" is what was really aboard, less the booked bags that aren't in the case file, less the bags that are marked on it. It shows their letters, and so does a leg that's due, which has no Unexplained.
- The notebook lists the pencil's legs by departure. It chooses the first when it opens and at `b`, and the next after one is rubbed out. "Trail ends" is where and when the last of them lands, or with none, the booked first departure.
- A bag counts as being at an island from its landing, even at a middle stop. So a leg that leaves while its plane stands there isn't `too early`.
- A leg in the notebook is compared with the one above it, queried or not, and the first with the booked island and departure. It gets the first of these that applies. Skipping a plane that would have taken the bag isn't queried.
  - `gap`: it leaves from another island.
  - `too early`: it leaves before that landing, or that booked departure.
  - `habit`: it takes the bag out of a shed against the crew's habit. The booked first leg and a flight's next leg involve no shed. Two hours count from the landing if that flight ended there, and otherwise from when it left without the bag.
  - `sheet`: its sheet is open, and the two Unexplained figures are neither both zero nor both above zero.
- `f` goes to the first departure from the trail's end, at or after its time, that it doesn't pass over. It passes over a leg just when its sheet is open and its Unexplained is no pieces and no kg. Any other remainder stops it, and so does a closed sheet or a leg that's due. The crew's habit plays no part.
- If `f` has no leg to go to, nothing moves, and the key line says why until the next key, which works as usual: "No later plane could have taken it from Avoa." if it passed over them all, and "No later plane leaves Avoa." if there were none.
- Going to a leg, by `f` or by Enter in the notebook, shows the desk on it, with its island of departure picked, and its date unless that's on All. It opens no sheet.
- If A has any marks as the case ends, the ending says how many of the suitcase's legs were pencilled, and how many that it didn't fly. Only legs that have left count. Later marks neither change that tally nor start one.
- Nothing is saved. A level and a case number always give the same case.
