# Reviews

## 2027-01-08, of commit 323143a
One small bug, and nothing wrong in the bags, the sheets, the searches or the notebook.

### Bugs
1. **Two keys that arrive together can end a case whose ending was never shown.**
   - Input: run `tmp/main --level agent --case 2027` at 80 by 24. Type Enter, Enter, `f`, Space, `w`, Enter, and wait for the report. Type Enter, `s`, `5`, Enter, which is the winning search. While its replay runs, send `nn` in one write to the terminal, as a slow link can deliver two taps of the desk's "now" key. Or send Enter and `q` in one write.
   - Right answer: the ending is shown, with its three stars, before a letter key can put the case away, and until then `q` asks. That's rule 8 in NOTES.md, and its rule "until its ending has been shown, q asks first".
   - What it did: `nn` went to the title screen, and Enter and `q` exited with 0 and no question. The ending was never written to the terminal, so the player doesn't learn whether they won, and loses the trail, the tally and the marks. The last hour of Chief case 1, which was lost, went the same way five times out of five. With the keys 1 ms or more apart, the ending was drawn.

### For the owner to decide
- **Should the ending stay up long enough to be read?** Any key skips the last replay, and `n` then puts the case away for good. So a double tap or a held `n` shows the ending only for the time between two presses (tried at 33 and 150 ms).
- **Should keys that are typed ahead spend an hour?** `w` and Enter in one write spend it, and the orders are never drawn. Rule 7 says "an order that I chose and can see". The player did type that order, so I haven't counted it as a bug.
- **Should `f` pass over closed sheets?** This is the open question in NOTES.md. In Chief case 1, type `f`, Space, `f` at the desk. It stops at 129 2/3, which is closed, and which the ticket's rule would pass over. So on a first reading of the records, `f` stops at every departure from the island.

### What I tried
- Played 57 cases in the built program, 19 at each level, with numbers from 0 to 2^56. The player was a separate program that read only the screen, and had its own model of the handbook. The handbook explained every sheet and every ending's trail, and each case was won without a guess, with the promised hours to spare.
- In each of those, followed the suitcase with `f` and right marks, which missed no leg and raised no query. Then pressed about 300 random keys, and compared `f`, its two messages, Unexplained, the queries, the trail's end, the clock and the tally with the model.
- Dealt cases 0 to 24,000 at each level. The detective and test/reader.stet won them all at the first search. The slowest deal took 0.4 s.
- Windows from 1 by 1 to 1000 by 500, and resizing on a scrolled page and over the orders. Modified keys, a paste, a mouse report and bad UTF-8, in a small window and at the question. `q` during a replay, Ctrl-C, Ctrl-Z and `fg`, a closed terminal, no terminal, and bad arguments.
- Marking all 240 legs of a Chief case in one burst of keys, marking twice, and going back to the records after the ending.
