# Notes

## Rules that must always hold
They hold for any glossary, of the words that it leaves.

1. A bag that was found before I checked in is never offered or released as mine.
2. A bag whose readable tag digits differ from mine, at any position, is never offered or released as mine.
3. A bag is released against only one report, and only by a supervisor.
4. An agent who takes reports can't learn what's in a found bag.
5. A bag that could be mine, going by the estimated time to fly here, is never ruled out, however badly I describe its looks and contents.
6. An unusual item of mine that's in a bag never earns less than a common one, however many words either takes.
7. A bag that was found before it could have flown here, going by the estimated time, is never offered or released as mine.
8. Only supervisors see scores and questions, since either would give away what's in a found bag.
9. Swapping one count in an item for another, as README.md defines a count, never changes a score. Nothing is promised of adding or removing one.
10. On a nearly empty shelf, sharing only counts and one of README.md's shades never beats sharing one unusual item.
11. A bag that shares an unusual item with my report always earns points for it, however much else I list.
12. A bag whose whole tag agrees with mine is never listed behind one with fewer readable digits.
13. If a handler and I name an item by two terms of one glossary entry that isn't ignored, the bag earns points for it.
14. A bag that has points for my contents still has some after an entry is added, unless that entry is ignored.
15. Nothing that an agent, a handler or an admin is sent depends on the glossary. So only a supervisor's search uses it.
16. If I search for an item just as it was typed, and the search isn't refused, its bag or report is found.
17. A search shows me only rows that the same list shows me without it, and its pages give each row once.
18. A bag is never shown for my report without a rival, if another report in its own list fits it about as well or better.
19. Typing another letter of the same group, as README.md lists them, never changes a score, or what a search finds.
20. The question between my bags is never for a photo, if digits that my report lacks could tell the best from a close one that's listed.

## Other rules
These are the ones that neither SPEC.md nor README.md gives.

### Times and flights
- A bag that's found at the very moment that it could first be here is a candidate.
- `found_at` and `checked_in_at` can't be before 1970, or more than five minutes ahead. Every time needs its offset from UTC.
- A report has 1 to 12 flights. Each leaves from where the last landed, and no earlier. The first doesn't leave before check-in, and the last lands within 365 days of it.

### Ranking
- Rarity is counted as if there were 400 more bags, half of which hold each everyday word, such as "socks" or "blue". So socks aren't rare on a nearly empty shelf.
- Of two matches with one total, if both or neither have the whole tag, the one whose shared words weigh more comes first. If that ties too, it's the bag or report that was entered first.

### Questions
- Between two bags, the question is about the first of these that differs: an unusual item that the passenger hasn't named, the tag, an unusual item that's partly named, the color, the shape, or any item. The tag differs if either bag has a readable digit that neither the report nor the other bag has in that place, and each such tag is a clue. If nothing differs, the best bag is tried against each later listed bag that's close to it, in order, and only then does the question ask for a photo.
- Between two reports, it's about an unusual item that neither has named, then the tag, then an unusual item that's partly named, and last a photo. A bag's own list only compares its first two reports.
- An item is partly named if it shares a word that weighs 5 or more with the report, or with either of two reports.

### The glossary
- Counts and filler don't break up a longer term. An ignored word does, unless it's one of that term's own words.
- A word inside a longer term is still a word of its item. It's dropped if it's ignored, and replaced if it's a term by itself. It can partly name the item, and a bag's "hair dryer" keeps the "hair" of a report's "hair clips" off the unmatched words. But if it's there only as part of the term, neither it nor the word that replaces it is the reason for a clue.
- A longer term inside a still longer one can be the reason for a clue, but a search doesn't require it. So "hair dryer brush" finds all of its entry's terms, whether or not "hair dryer" has an entry. Terms that only overlap are both required.
- An entry keeps its place in the list when it's replaced, and that place says which of two is the newer. No record is kept of who changed it, or of what it was.
- An unmatched word counts once for each report, and keeps the letter of a group that was typed. Its spelling, its item and its place in a tie come from where it isn't a term or part of one.

### Decisions
- A supervisor may release a weak match, but not one that's ruled out or rejected. A rejection outlasts corrections to the bag and the report, until it's undone.
- Releasing, disposing and withdrawing are final, and the bag or report can't be corrected afterward. No bag, report or release is ever deleted, so a passenger's data is kept for good.

### People
- Each agent can read and correct any report, whatever the airline, and learns that it was matched, but not to which bag.
- An admin can issue a token for any role, and those tokens outlast the admin's own.
