# The Wandering Suitcase
A terminal game. A passenger's suitcase has gone astray on an island airline, and it's still traveling. Follow it through the load sheets, work out which shed it will be in an hour from now, and have that shed searched before its owner's cruise ship sails.

    stet build
    tmp/main                              # a random case
    tmp/main --level agent --case 2027    # the same case every time

It needs a terminal of at least 80 by 24, and asks for more room in a smaller one.

## How to play
1. Find the suitcase's flight and open its sheets. A difference of `-1 -21` means that a booked 21 kg bag wasn't aboard, so that's where it came off.
2. Pick that island, read its crew's habit, and open the sheets of the planes that suit it. `+1 +21` is your bag riding as a stray, and `+2 +43` may be your bag with a 22 kg one. On a flight in the case file, allow for the bag that missed it: `0 +3` may be yours in the place of an 18 kg one.
3. When you reach the present, look ahead at the flights that are due. Search the shed where the bag will be when the hour ends, or wait if it will be in the air.

Each bag in the case file has a letter and a pencil. Mark the legs that you think it flew, and an opened sheet shows what's still "Unexplained". The notebook lists one bag's legs, queries those that don't fit, and says where its trail ends. It doesn't notice a plane that you've skipped, so the deducing is still yours.

`f` follows on from the trail's end. It passes over a departure whose sheet you've opened, if its Unexplained is no pieces and no kg. It stops at any other remainder, at a sheet that's still closed, and at a plane that's due. If it passes over them all, it says so and stays put.

A catch at the first search earns three stars. The handbook (`h`) has the handling rules.

The ending stays until it has been on the screen for one second in all. Until then `n` and Esc do nothing, and `q` asks first. A key that's held for longer than that second will still act.

| Key | Does |
|-|-|
| ↑ ↓, Page Up, Page Down, Home, End | move through the flights |
| ← → | pick a date |
| 1 to 8, 0 | pick an island, or all of them |
| Enter | open the load sheet |
| Space | mark a leg for the pencil's bag, or unmark it |
| b | take the next bag's pencil |
| t | open or close the notebook. There ↑ ↓ choose a leg, Space rubs it out, and Enter goes to it |
| f | go to the first departure from the end of that bag's trail that isn't accounted for |
| n | go to the first listed leg that hasn't left, even if that's an arrival at the picked island |
| s, w | search a shed, or wait, for an hour. Choose an order, and Enter confirms it, even if you type ahead |
| c, h | read the case file, which keeps your searches' reports, or the handbook |
| q | quit. Until a case's ending has been shown it asks first, and y confirms |

## What's proved
**The bags.** These hold for the whole week, from check-in to the present.
- A bag changes island only on a listed leg, and arrives where and when that leg does. On landing it stays in the hold unless that's the stop on its tag, and a stray is tagged to its flight's last stop.
- A bag is loaded only if it's on that island in time, and its tag or the crew's habit calls for it. Such a bag stays behind only if the plane is overweight or a hasty crew unloads it one stop early.
- An overweight plane leaves strays first, and the heaviest first, until it fits and no further. If that's a tie, it leaves the suitcase first.
- A bag that's left behind or unloaded early reaches the shed as that plane leaves, and is then a stray. One that never left the shed keeps its arrival time. A stray stays a stray, and its owner never collects it.
- A leg has a load sheet just when its plane has left. The sheet has the count and weight of exactly the bags that the leg moved, and is never rewritten.
- The suitcase's true trail has just the departures that carried it, left it behind or unloaded it. It isn't given out until the case is over. Drawing a page never runs the airline's clock, even to look ahead.

**Your hours.**
- Within a case, no key changes the clock or the bags except the Enter that confirms a search or a wait. That carries out the chosen order, once. It takes exactly one hour, and the clock never passes the sailing.
- While no order is chosen, Enter spends nothing and the orders stay open. The only keys that choose one are s with an island picked, w, a digit from 1 to 8, ↑ and ↓.
- The bags and the sheets go the same way whatever you order.
- A search finds the suitcase just when it's in that shed as the hour ends, and reports the weights of the other bags there.

**Your case.**
- Until the game has counted a second at a case's ending, the only key that puts the case away or quits is a y that answers q's question, and no key leaves the ending. Ctrl-C is outside the proofs, and never asks.
- No key adds to that count. It only grows at the ending, and it's stopped whenever the game finds the question up or the window too small. That it matches the time that the ending was really on the screen is only tested.
- Neither q nor its answer changes the game, and nor does any key while the window counts as too small. Measuring the window is only tested.
- Every search but a catch is kept as a miss, in order, for the case file. The case file never reads the true trail.

**Your notes.**
- Closed sheets give nothing away. Whatever they say, you get the same Unexplained, the same queries, the same trail's end and the same leg from f. Only Enter at the desk opens a sheet.
- f picks the first departure from the trail's end, at or after its time, that isn't an opened sheet with nothing unexplained. So it never passes over a closed sheet or a leg that's due. If it says that there's none, nothing moves.
- f never passes over a sheet that has more pieces than you've accounted for. That this keeps it from missing your bag, when your marks are right, is only tested.
- When a stray really goes from one leg into a shed and out on another, that step gets no `gap`, `too early` or `habit`. A sheet that has every bag that you've accounted for gets no `sheet`. That a whole true trail has no queries, and that a wrong one has the right ones, is only tested.
- Once a case is over, no key changes its tally. Counting it is only tested.

You've accounted for the bags that you marked on a leg, and for its booked bags that aren't in the case file. Adding those up, working out Unexplained, finding the trail's end and pairing each marked leg with the one above it are only tested. It's also only tested that pressing f takes you to the leg that it picked, or gives the right message.

**Where the proofs stop.** They start where a key reaches the game, and stop at the game's state. So they don't cover what's drawn or how a rule is worded, and they don't rule out a crash or a hang. Nor do they show that a page was drawn before your next key acted on it.

## What's checked as the game runs
- On every deal, a built-in detective plays the case with only the player's records. The case is thrown away unless it wins at its first search, with two hours to spare for a Trainee and one for an Agent, and unless the suitcase flies both in the first hour and in a later one. It's proved that no case that falls short of this gets through.
- Every timetable is checked to be in order of departure, with no two in the same minute, and with each leg landing after it leaves.

## What's only tested
- That the detective never guesses. It's compared with test/reader.stet, a second player that calls none of the game's handling rules, takes each habit from its wording, and keeps track of every way that the missing bags could have gone.
- That dealing always comes up with a case. slow/every_case.stet deals all 29,997 that can be picked at random, and has both players win each, which takes about three minutes.
- That the words match the rules. Each habit is tried against its wording, and each entry of the handbook is quoted beside examples of the game doing what it says. Its words on weight, haste and sheds are tried on every kind of bag, and a sheet's difference and room for strays are compared with what was aboard over whole weeks. So are the case file's "It went astray." and the handbook's words on a stray that rejoins its flight.
- That the screen shows every fact that the detective uses, and highlights the order that's chosen.
- That the clock, the sailing and the hours always show whole, for every level, ship and length of case number.
- That when keys come one at a time, an hour is only spent on an order that's on the screen, with resizes and random keys. An order that's typed ahead spends its hour without being drawn. That a page comes back as it was, scrolled as far, after the question or a small window.
- That the ending is on the screen for its second, and then lets go, with random bursts of keys, pauses and resizes.
- That no bag's true legs from the start are queried, and that Unexplained is then just the unmarked bags aboard, over whole weeks. Other marks are compared with a model of the queries, and the notebook, the list and the sheet are drawn again with the closed sheets forged.
- That with right marks, even ones that skip legs, f never passes over a leg that the bag really flew, over whole weeks. With any marks and any sheets open, it's compared with a model that goes by the bags that were aboard.
- That the routes and the booked figures make sense, and that only the bags in the case file go astray, all before today.
- The filters, the stars, the telling of the trail and the rest of the screen.
