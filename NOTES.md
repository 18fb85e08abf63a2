# Notes

## Open questions
SPEC.md is a short brief, so these were decided here.
- **When does a search look?** At the end of its hour. A bag that lands during the hour is found, and one that flies out during the hour is missed.
- **Does a caught bag still have to reach the ship?** No. Catching it wins, even in the hour that ends as the ship sails.
- **What does "leaves time to win" promise?** More than that a lucky guess could win. A player who reads the records can be certain of a shed before the ship sails.

## Rules that must always hold
1. The suitcase only moves on a listed flight, and only as the habits that I'm shown allow.
2. A load sheet's count and weight are those of the bags that were really aboard.
3. Reading never costs me time, and a search costs exactly one hour.
4. Every case can be won from the records, before the ship sails and without guessing.
5. A search finds the suitcase if it's in that shed when the hour ends, and never otherwise.
6. I can't see a load sheet before its plane has left.
