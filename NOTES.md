# Notes

## Open questions about the spec
- **Which journeys are impossible?** The spec gives one rule: found before check-in. We add one more: found before any aircraft could have brought the bag here. Flights that never call here only lower the score, since bags are misrouted.
- **Who asks the distinguishing question?** It gives away what's in a found bag, and so would a score. So only supervisors see matches and questions, and agents don't.
- **Should airlines be kept apart?** Every agent can read and correct every report, since a transfer passenger often flies with several airlines.
- **How long is a passenger's data kept?** The spec doesn't say, so nothing is deleted.

## Rules that must always hold
1. A bag that was found before I checked in is never offered or released as mine.
2. A bag whose readable tag digits differ from mine, at any position, is never offered or released as mine.
3. A bag is released against only one report, and only by a supervisor.
4. An agent who takes reports can't learn what's in a found bag.
5. A bag that could be mine is never ruled out, however badly I describe it.
6. Something unusual in my bag never counts for less than something common.
