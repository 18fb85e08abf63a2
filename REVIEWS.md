# Reviews

## 2027-01-08, of commit 323143a
One small bug, and nothing wrong in the bags, the sheets, the searches or the notebook.

### Bugs
1. **Two keys that arrive together can end a case whose ending was never shown.**
   - Input: run `tmp/main --level agent --case 2027` at 80 by 24. Type Enter, Enter, `f`, Space, `w`, Enter, and wait for the report. Type Enter, `s`, `5`, Enter, which is the winning search. While its replay runs, send `nn` in one write to the terminal, as a slow link can deliver two taps of the desk's "now" key. Or send Enter and `q` in one write.
   - Right answer: the ending is shown, with its three stars, before a letter key can put the case away, and until then `q` asks. That's rule 8 in NOTES.md, and its rule "until its ending has been shown, q asks first".
   - What it did: `nn` went to the title screen, and Enter and `q` exited with 0 and no question. The ending was never written to the terminal, so the player doesn't learn whether they won, and loses the trail, the tally and the marks. The last hour of Chief case 1, which was lost, went the same way five times out of five. With the keys 1 ms or more apart, the ending was drawn.

### For the owner to decide
- **Should the ending stay up long enough to be read?** Any key skips the last replay, and `n` then puts the case away for good. So a double tap or a held `n` shows the ending only for the time between two presses (tried at 33 and 150 ms).
- **Should keys that are typed ahead spend an hour?** `w` and Enter in one write spend it, and the orders are never drawn. Rule 7 says "an order that I chose and can see". The player did type that order, so I haven't counted it as a bug.
- **Should `f` pass over closed sheets?** This is the open question in NOTES.md. In Chief case 1, type `f`, Space, `f` at the desk. It stops at 129 2/3, which is closed, and which the ticket's rule would pass over. So on a first reading of the records, `f` stops at every departure from the island.

### What I tried
- Played 57 cases in the built program, 19 at each level, with numbers from 0 to 2^56. The player was a separate program that read only the screen, and had its own model of the handbook. The handbook explained every sheet and every ending's trail, and each case was won without a guess, with the promised hours to spare.
- In each of those, followed the suitcase with `f` and right marks, which missed no leg and raised no query. Then pressed about 300 random keys, and compared `f`, its two messages, Unexplained, the queries, the trail's end, the clock and the tally with the model.
- Dealt cases 0 to 24,000 at each level. The detective and test/reader.stet won them all at the first search. The slowest deal took 0.4 s.
- Windows from 1 by 1 to 1000 by 500, and resizing on a scrolled page and over the orders. Modified keys, a paste, a mouse report and bad UTF-8, in a small window and at the question. `q` during a replay, Ctrl-C, Ctrl-Z and `fg`, a closed terminal, no terminal, and bad arguments.
- Marking all 240 legs of a Chief case in one burst of keys, marking twice, and going back to the records after the ending.

## 2027-01-08, a second review, of commit 446c4b7
No new bug. This one looked where the first didn't: at misses and lost cases, rare stories, other terminals and long sittings.

### Bugs
Bug 1 above is still open, and **one key press is enough for it**, with no slow link.
- Input: play Agent case 2027 as above. While the winning search's replay runs, press Alt-n or Alt-q, which a terminal sends as Esc and the letter.
- Right answer: the ending is shown before the case is put away, and until then `q` asks (rule 8).
- What it did: Alt-n went to the title screen, and Alt-q exited with 0 and no question. The ending was never written to the terminal, three times out of three for each.

### For the owner to decide
- **Should a suitcase be able to catch up with its own flight?** In Trainee case 2395, the case file says that it was checked in for flight 380 to Gullo, and "It never arrived." It's left at Dunna, overtakes 380 on 355, and lands at Gullo on 380 3/3, on time. That leg's sheet is "ok", and the ending says "Flew on 380, Fenn → Gullo". It follows the handbook, since it goes to the shed as a stray, but the story reads wrongly. This happens in 8 of the 7,500 cases that I swept, such as Agent 629 and Chief 106.
- **Should the handbook say which of two equal bags an overweight plane leaves?** The claims leave it open, and the spec says that the bag moves only by the habits shown. In Chief case 63, Sat 11:57's 429 2/2 has room for one 15 kg stray, takes the twin and leaves the suitcase. Nothing on the screen tells which flew, until the ending. I found such a sheet in 16 of 2,500 Chief cases, always after the hour in which the detective wins. So it only affects a player who has let that chance go.
- **Should `n` stop at an arrival?** README.md says that it goes to "the next plane to leave". With an island picked, as it always is after `f`, it goes to the next row of either kind. In Chief case 1, `2` and `n` select Sat 10:41's 402 2/3, which leaves Avoa and not Brill.

### What I tried
- Played 36 cases in the built program, 12 at each level, 121 times in all, with 302 searches that missed. Each was lost once, and caught in each hour that its ending's trail put the suitcase in a shed. The hits and misses, the stars, the countdown, the ending's list of searches and the case file's "Your searches" were all right.
- The ticket's seven cases, in the built program. `f` went to the leg or gave the message that each asks for. Its message outlasts `q` and the answer, which fits a page coming back as it was.
- Swept cases 1 to 2,500 at each level for odd stories. Every missing bag shows on at least one sheet of its own flight.
- The handbook and the case file at 144 sizes, for the scroll hint and the last line, and the desk's chart at 88 sizes, for all eight names.
- NO_COLOR, LANG=C, and TERM unset or set to dumb, linux or vt100, where the chosen order is still highlighted. Other terminals' codes for the arrows, Home, End and the keypad's Enter.
- SIGTERM, SIGINT, SIGHUP and SIGQUIT during a replay, which each put the terminal back.
- 150 cases in one sitting. No searches, pencil or scrolling carried over, memory stayed under 4 MB, and the idle game used no processor time.
