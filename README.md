# The Wandering Suitcase
The Wandering Suitcase is a detective game for the terminal. A passenger's suitcase has gone astray on a small airline that serves eight islands, and it's still traveling. You follow it through the airline's records, and work out which island's baggage shed it will be in an hour from now. You win if you have that shed searched before the owner's cruise ship sails.

Reading the records is free. Searching a shed or waiting takes an hour, and the planes fly on in the meantime. A catch at the first search earns three stars, one at the second earns two, and a later one earns one. Waiting costs no stars.

## The game's words
- A **leg** is one hop of a plane, from one island to another. A flight has up to three, and "356 1/2" is the first of flight 356's two legs.
- A **load sheet** is written as a leg takes off. It says how many bags were really aboard and what they weighed in all, beside the figures for the bags that were booked. A leg that hasn't left is **due**, and has only its booked figures.
- A **stray** is a bag that has missed its own flight, because an overweight plane left it behind or a **hasty** crew unloaded it a stop early. It waits in that island's shed, and is then sent to the last stop of some other flight. Each island's crew has a **habit**, which says which planes it sends strays on.
- A **case** is one lost suitcase. Its case file lists the crews' habits and all of the missing bags, each with a letter. Your suitcase is A.

There are three levels. The harder ones give you less time, a longer trail, and more strays to confuse with yours.

| Level | Hours to find it | Days of records | Other strays |
|-|-|-|-|
| Trainee | 5 | 2 | 1 |
| Agent | 4 | 3 | 3 |
| Chief | 3 | 4 | 4, of which one is a twin that weighs the same as yours |

## Building and playing
You need Stet, and a terminal of at least 80 columns by 24 rows. Run these commands in this folder:

    stet build
    tmp/main

The title screen lets you choose a level, and offers a random case. You can also name them with `--level` and `--case`, and the same level and number always give the same case. Nothing is saved.

### A first case
    tmp/main --level trainee --case 25

1. Press Enter to open the case. The case file says that your suitcase weighs 22 kg, and was checked in for flight 356 from Hask to Dunna. The only other stray weighs 25 kg. Press Enter again to go to the desk, where the flights are listed.
2. Press `f` to follow the suitcase to its first leg, 356 1/2, and Enter to open that leg's sheet. The Difference from the bookings is `+1 +25`, or one more bag and 25 more kg. That's just the other stray, so yours was aboard as booked. Press Space to mark the leg.
3. Press `f` and Enter. Leg 356 2/2 shows `-1 -22`, so your suitcase came off at Gullo. Don't mark this one.
4. Press `f` and Enter. Gullo sends strays on the very next plane out, which was 401 2/2. It shows `+2 +47`, so both strays flew to Hask. Press Space.
5. Press `f` and Enter. Leg 402 1/2 shows `+1 +22`, which is your suitcase alone. Press Space.
6. Press `f`. Leg 402 2/2 is due, and has room for 40 kg of strays. Your suitcase will stay aboard to the flight's last stop, since Eskay's crew isn't hasty. It lands at Brill at 09:51, and the case file says that Brill only sends strays on after two hours.
7. It's 09:00, so a search would end at 10:00. Press `s`, then `2` for Brill, and Enter. The hour is replayed on the chart, and the ending says "★★★ Found at the first search!"

In other cases, you may have to wait, because the suitcase will be in the air or you need to see another sheet. No case needs a guess. The handbook, which `h` opens, has all of the rules that move a bag.

### Taking notes
Each missing bag has its own pencil, for marking the legs that you think it flew. An opened sheet's **Unexplained** is what was really aboard, less the booked bags that aren't in the case file, less the bags that you've marked on it.

The notebook lists one bag's marked legs, queries those that don't fit, and says where its trail ends. It doesn't notice a plane that you've skipped, so the deducing is still yours.

`f` goes to the first departure from the trail's end, at or after the time that the bag got there. It passes over a sheet that you've opened if no pieces and no kg are unexplained. It stops at any other remainder, at a sheet that's still closed, and at a leg that's due.

### Keys
| Key | What it does |
|-|-|
| ↑ ↓, Page Up, Page Down, Home, End | These move through the flights or the notebook, or scroll a page. |
| ← → | These pick a date. |
| 1 to 8, 0 | A digit picks an island, and 0 picks them all. |
| Enter | It opens the selected leg's sheet, confirms an order, or puts away a report, the case file or the handbook. |
| Esc | It goes back to the desk, and cancels an order that you haven't confirmed. |
| Space | It marks the selected leg with the pencil, or rubs the mark out. |
| b | It takes the next bag's pencil. |
| t | It opens or closes the notebook. There, Enter goes to the selected leg. |
| f | It follows on from the end of the pencil's trail. |
| n | It goes to the first listed leg that hasn't left, even if that's an arrival at the picked island. At the ending, it leads to a new case. |
| s, w | These offer to search a shed, or to wait, for an hour. A digit, w, ↑ or ↓ changes the order. Once the case is over, they go back to the ending. |
| c | It opens the case file, which also keeps the reports of your searches. |
| h, ? | These open the handbook. |
| q | It quits. In the middle of a case it asks first, and y confirms. Ctrl-C never asks. |

Enter skips the replay of an hour. The ending always stays on the screen for a second before a key can take it away.

## What's proved
Stet's prover has shown that these hold in every case, whatever keys you press.
- **The bags follow the rules.** A bag only changes island on a listed leg that it was in time for, and only if it's booked on that flight, is already aboard it, or is a stray that the crew's habit sends. It only misses such a leg if the plane is overweight, or a hasty crew unloads it a stop early. An overweight plane leaves strays first, the heaviest first and the suitcase in a tie, and stops once it fits. A stray stays a stray. Your orders never change where a bag goes.
- **The records are true.** A leg has a sheet just when its plane has left. The sheet has the count and weight of the bags that really flew, and never changes. The trail that's kept for the ending is the real one, and isn't given out before the case is over.
- **Only you spend time.** A case's time only passes when you press Enter on an order that you've chosen. That order is carried out once and takes exactly an hour, and the clock never passes the sailing.
- **A search is honest.** It finds the suitcase just when it's in that shed as the hour ends. A miss reports the weights of the other bags there, and is kept.
- **A slip can't lose your case.** Until the game has counted a second at the ending, no key leaves the ending, and only a `y` that confirms `q` quits or puts the case away. No key adds to that count. Neither `q` nor its answer changes the game, and nor does any key while it counts the window as too small.
- **Your notes give nothing away.** Whatever the closed sheets say, you get the same Unexplained, the same queries and the same choice from `f`. That choice is the one described above, and `f` never passes over a sheet with more bags than you've accounted for. Once a case is over, no key changes the ending's tally of your marks.

The proofs start where a key reaches the game, and stop at the game's state. They don't cover Ctrl-C, what's drawn or how a rule is worded, and they don't rule out a crash or a hang.

## What's checked as the game runs
Before you get a case, a built-in detective plays it from the records that you can read. The case is thrown away unless the detective wins at its first search, with two hours to spare for a Trainee and one for an Agent. It's also thrown away unless the suitcase flies in the first hour, and again in a later one. Each timetable is checked to be in order.

## What's only tested
These hold in the examples and the random trials that the tests make, but they aren't proved.
- **Every case can be won without a guess.** The detective is compared with a second player, which knows the rules only from their wording. The screen shows every fact that the detective uses, and dealing always comes up with a case.
- **The words match the rules.** That covers the habits, the handbook, the case file's promise that no other bag goes astray, and the figures on a sheet.
- **The notes add up.** Unexplained, the queries, the trail's end and the tally are worked out correctly. A bag's true trail is never queried. `f` takes you to the leg that it chose, and if your marks are right, it never passes over a leg that the bag flew.
- **The screen is right.** The highlighted order is the one that's carried out, and the ending really is on the screen for its second. A window under 80 by 24 is noticed, and in any other, nothing but a long case number is cut short. A page comes back as it was after q's question or a small window. The same goes for the filters, the stars, the rest of what's drawn, and the case that's worked above.

## Running the checks
These commands run the proofs and the tests:

    stet prove --thorough
    stet test --thorough --scripts

One more check is too slow to run with them. It deals all 29,997 cases that the title screen can offer, and has both the detective and the second player win each one:

    stet build slow/every_case.stet
    tmp/every_case

It takes six to eight minutes, depending on the machine. Build it as shown, because `stet run` doesn't optimize it, and takes more than twice as long.
