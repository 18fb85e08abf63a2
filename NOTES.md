# Notes

## Rules that must always hold
1. The suitcase only moves on a listed flight, and only as the habits that I'm shown allow. Nothing that I do changes where any bag goes.
2. A load sheet's count and weight are those of the bags that were really aboard, and I can't see it before its plane has left.
3. Reading, the pencils, the notebook and `f` never cost me time. A search or a wait costs exactly one hour.
4. Every case can be won without guessing. From the records, I can be certain of a shed before the ship sails, with two hours to spare as a Trainee, one as an Agent, and perhaps none as Chief.
5. A search finds the suitcase if it's in that shed when the hour ends, and never otherwise. So a bag that lands during the hour is found, and one that flies out is missed. A catch wins, even in the hour that ends as the ship sails.
6. An hour is only spent by Enter on an order that I chose. One that I type ahead counts, even if the orders weren't drawn in between.
7. However my keys arrive, none puts my case away or quits before its ending has been shown, except Ctrl-C, or a `y` that answers the question.
8. The case file tells me just what my searches reported, and nothing more about where a bag is.
9. The notebook, Unexplained and `f` use only my marks and what I've been shown, never a closed sheet or where a bag really is.
10. If each bag's marks are its true legs from the start, with none skipped, nothing is queried.
11. If every mark that I've made is right, `f` never passes over a leg that the pencil's bag really flew.
12. The handbook settles which bag an overweight plane leaves, whenever the suitcase is one of them. It loses a tie with another stray. Until it has gone astray it's a booked bag, so any stray is left before it, even its twin.

## Other rules

### The bags and the planes
- Only the bags in the case file go astray, and they all did before today. The case file says so.
- A stray stays a stray, even on its own flight or at the island that it was booked to, so its owner never collects it. The handbook says so, and the case file only says of the suitcase that "It went astray."
- A hasty crew unloads about half of the strays that it could. Those slips are fixed when the case is dealt.
- Up to the winning search, the sheets never leave it unclear which is the suitcase and which its twin, to someone who follows both.
- No two planes take off or land in the same minute, and none does on the hour.

### The desk, the orders and the papers
- A leg that a missing bag was booked on gives its "Room if all fly", and not its "Room for strays", since that bag may have come off and left more.
- An island's filter shows both its departures and, dimmed, its arrivals.
- The clock, the sailing and every hour's square always show whole, with a space before the clock. A case number that has no room is shortened with `…`.
- With an island picked, `s` offers to search it. With none, the orders open with nothing chosen and say to choose one. Enter then does nothing, ↓ chooses Avoa and ↑ the wait. The desk's key line shows `w wait` while the case is open.
- From the first miss, the case file ends with "Your searches": a line for each search that missed, oldest first, with the time that it ended and the words of its report. Waits aren't listed, and a miss in the last hour is.
- When the case file or the handbook has to scroll, its key line says how.

### The ending, quitting and small windows
- An ending, won or lost, has been shown once it has been on the screen for one second in all, whether its replay was skipped or ran out. Time under q's question or the small window's notice doesn't count, and nor does time away by Ctrl-Z. Until then, `q` asks first, and `n` and Esc do nothing there and aren't kept for later. After that, a key that's still held acts, and a second visit has no wait.
- The question gives the level and the whole case number, and says that the pencil marks will be lost. `y` quits with exit code 0, and any other key only puts the question away. Signals never ask.
- Under 80 columns or 24 rows, there's only a notice of the size that's needed and the size that there is, wrapped to fit. `q` and Ctrl-C still work, and the question takes the notice's place.
- A replay waits while the question or that notice is up.
- If A has any marks as the case ends, the ending says how many of the suitcase's legs were pencilled, and how many that it didn't fly. Only legs that have left count. Later marks neither change that tally nor start one.

### The pencils, the notebook and `f`
- The other missing bags are lettered from B, lightest first. A case starts with A's pencil and no marks.
- A mark can be on a leg that's due or flown. The list shows its letter, or `+` for several. An opened sheet shows their letters, and so does a leg that's due, which has no Unexplained.
- The notebook lists the pencil's legs by departure. It chooses the first when it opens and at `b`, and the next after one is rubbed out. "Trail ends" is where and when the last of them lands, or with none, the booked first departure.
- A leg in the notebook is compared with the one above it, queried or not, and the first with the booked island and departure. It gets the first of these queries that applies.
  - `gap`: it leaves from another island.
  - `too early`: it leaves before that landing, or that booked departure. A bag counts as being at an island from its landing, even while its plane stands at a middle stop.
  - `habit`: it takes the bag out of a shed against the crew's habit. The booked first leg and a flight's next leg involve no shed. Two hours count from the landing if that flight ended there, and otherwise from when it left without the bag.
  - `sheet`: its sheet is open, and the two Unexplained figures are neither both zero nor both above zero.
- The crew's habit plays no part in where `f` goes. If it has no leg to go to, nothing moves, and the key line says why until the next key, which works as usual: "No later plane could have taken it from Avoa." if it passed over them all, and "No later plane leaves Avoa." if there were none.
- Going to a leg, by `f` or by Enter in the notebook, shows the desk on it, with its island of departure picked, and its date unless that's on All. It opens no sheet.
