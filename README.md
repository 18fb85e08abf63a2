# The Wandering Suitcase
A terminal game. A passenger's suitcase has gone astray on an island airline, and it's still traveling. Follow it through the load sheets, work out which shed it will be in an hour from now, and have that shed searched before its owner's cruise ship sails.

    stet build
    tmp/main                              # a random case
    tmp/main --level agent --case 2027    # the same case every time

It needs a terminal of at least 80 by 24.

## How to play
1. Find the suitcase's flight and open its sheets. A difference of `-1 -21` means that a booked 21 kg bag wasn't aboard, so that's where it came off.
2. Pick that island, read its crew's habit, and open the sheets of the planes that suit it. `+1 +21` is your bag riding as a stray, and `+2 +43` may be your bag with a 22 kg one.
3. When you reach the present, look ahead at the flights that are due. Search the shed where the bag will be when the hour ends, or wait if it will be in the air.

A catch at the first search earns three stars. The handbook (`h`) has the handling rules.

| Key | Does |
|-|-|
| ↑ ↓, Page Up, Page Down, Home, End | move through the flights |
| ← → | pick a date |
| 1 to 8, 0 | pick an island, or all of them |
| Enter | open the load sheet |
| Space | put a pencil mark on a leg |
| n | go to the next plane to leave |
| s, w | search a shed, or wait, for an hour. Enter confirms |
| c, h | read the case file, or the handbook |
| q | quit |

## What's proved
- At each departure, a bag is loaded only if it's on that island in time, and its tag or the crew's habit calls for it. Such a bag stays behind only if the plane is overweight (strays first, heaviest first) or a hasty crew unloads it one stop early. No plane leaves overweight.
- A bag changes island only on a listed leg, and arrives where and when that leg does.
- Each load sheet has the count and weight of exactly the bags that its leg moved. It isn't filed before the plane leaves, and is never rewritten.
- Within a case, no key changes the clock or the bags except the Enter that confirms a search or a wait. That takes exactly one hour, and the clock never passes the sailing.
- A search finds the suitcase just when it's in that shed as the hour ends.

## What's checked as the game runs
Before a case is dealt, a built-in detective plays it with only the player's records and without guessing. The case is thrown away unless the detective wins at its first search.

## What's only tested
- That dealing always comes up with a case. slow/every_case.stet deals and wins all 29,997 that can be picked at random, which takes several minutes.
- That the timetable and the booked figures make sense, and that only the bags in the case file go astray.
- That the detective is right whenever it's sure, and that the screen shows every fact that it uses.
- The filters, the stars, the trail at the end and the rest of the screen. The handbook's wording is kept in step with the rules by hand.
