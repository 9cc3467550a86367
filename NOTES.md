# Notes

## Open questions about the spec
None.

## Rules that must always hold
They hold for any glossary, of the words that it leaves.

1. A bag that was found before I checked in is never offered or released as mine.
2. A bag whose readable tag digits differ from mine, at any position, is never offered or released as mine.
3. A bag is released against only one report, and only by a supervisor.
4. An agent who takes reports can't learn what's in a found bag.
5. A bag that could be mine, going by the estimated time to fly here, is never ruled out, however badly I describe its looks and contents.
6. An unusual item of mine that's in a bag never earns less than a common one, however many words either takes.
7. A bag that was found before it could have flown here, going by the estimated time, is never offered or released as mine.
8. Only supervisors see scores and questions, since either would give away what's in a found bag.
9. Swapping one count in an item for another, as README.md defines a count, never changes a score. Nothing is promised of adding or removing one.
10. On a nearly empty shelf, sharing only counts and one of README.md's shades never beats sharing one unusual item.
11. A bag that shares an unusual item with my report always earns points for it, however much else I list.
12. A bag whose whole tag agrees with mine is never listed behind one with fewer readable digits.
13. If a handler and I name an item by two terms of one glossary entry that isn't ignored, the bag earns points for it.
14. A bag that has points for my contents still has some after an entry is added, unless that entry is ignored.
15. Nothing that an agent, a handler or an admin is sent depends on the glossary. So only a supervisor's search uses it.
16. If I search for an item just as it was typed, and the search isn't refused, its bag or report is found.
17. A search shows me only rows that the same list shows me without it, and its pages give each row once.
18. A bag is never shown for my report without a rival, if another report in its own list fits it about as well or better.
19. Typing another letter of the same group, as README.md lists them, never changes a score, or what a search finds.
20. The question between my bags is never for a photo, if digits that my report lacks could tell the best from a close one that's listed.

## Other rules
- The time to fly here is an estimate. A bag can have flown here once three quarters of the longest flight on the way has passed since check-in. If the journey starts here, or never calls here, only check-in counts. A bag that's found at the very moment is a candidate.
- Flights that never call here only lower the score, since bags are misrouted.
- `found_at` and `checked_in_at` can't be before 1970, or more than five minutes ahead. Every time needs its offset from UTC.
- A report has 1 to 12 flights. Each leaves from where the last landed, and no earlier. The first doesn't leave before check-in, and the last lands within a year of it.
- A word ends at a space, a punctuation mark or a symbol such as ™. It counts once in a description.
- Words are compared without case, accents, Arabic and Hebrew vowel marks, Hindi's dot below a letter, invisible characters, regular English plural endings, English and Arabic filler such as "of" and "and", or single ASCII letters and digits. Other marks, such as the vowels of Indian scripts and Thai, are part of the spelling.
- For the rule on short words in i or o, a digit counts as a letter. "Iris" still meets "irises", though it could be read as "iri" with an s.
- Irregular plurals such as "mice" aren't known. Of nouns that end in one s, only a few such as "lens" and "thermos" meet their plurals.
- Only the first group of digits is a count, as in "1,000" or "12-string guitar". "Dozens" is a count, but other plurals of count words aren't, as in "TENS unit". Arabic digits include their Persian and Urdu forms.
- A single Western digit isn't compared, even where it names a model.
- Only the words on the built-in lists are counts or filler, apart from an item's first number. Any other word is weighed as an unusual one, unless it's on the built-in everyday list or the glossary says otherwise.
- Arabic with an attached "the" or "and", or with other digits, is a different word.
- Contents are only translated, and only have synonyms, where the glossary has an entry.
- A glossary's terms are sought among an item's words before any entry applies. So counts and filler don't break up a longer term, but an ignored word does, unless it's one of that term's own words.
- A word of a longer term is still dropped if it's ignored, and still replaced if it's a term by itself.
- A word that's in an item only as part of a longer term is never the reason for a clue, and nor is the entry's word that replaces it. A longer term's own entry can be, even inside a still longer term.
- Supervisors share one glossary. An entry keeps its place in the list when it's replaced, and that place says which of two is the newer. No record is kept of who changed it, or of what it was.
- An unmatched word counts once for each report, and keeps the letter of a group that was typed. Its spelling, its item and its place in a tie come from where it isn't a term or part of one.
- A word that a bag has only inside a longer term isn't unmatched, since it still earns points. A bag's "hair dryer" keeps the "hair" of a report's "hair clips" off the list.
- A search requires nothing that lies wholly inside one of its longer terms, not even another term. So "hair dryer brush" finds all of its entry's terms, whether or not "hair dryer" has an entry. Terms that only overlap are both required.
- A missing item weighs what its heaviest word does, even if no bag has that word. Rule 6 is about what an item earns, and not about its bag's place.
- A long report needs no more points to be strong.
- A rival that alone has the whole tag still comes with its question.
- Rarity is counted as if there were 400 more bags, half of which hold each everyday word, such as "socks" or "blue". So socks aren't rare on a nearly empty shelf.
- Of two matches with one total, if both or neither have the whole tag, the one whose shared words weigh more comes first. If that ties too, it's the bag or report that was entered first.
- A whole tag moves a bag to the top of its report's entry in the queue. The reports there are still oldest first.
- Between two bags, the question is about the first of these that differs: an unusual item that the passenger hasn't named, the tag, an unusual item that's partly named, the color, the shape, or any item. Between two reports, it's an unusual item that neither has named, the tag, or an unusual item that's partly named. Failing all that, it asks for a photo.
- Between two bags, the tag differs if either has a readable digit that neither the report nor the other bag has in that place. Each such bag's tag is a clue.
- An item is partly named if it shares a word that weighs 5 or more with the report, or with either of two reports. That includes a word that's there only as part of a longer term.
- If a report's first two bags would get the photo question, the best is tried against each later listed bag that's close to it, in order. The first question that isn't for a photo is given. A bag's own list only compares its first two reports.
- A supervisor may release a weak match, but not one that's ruled out or rejected. A rejection outlasts corrections to the bag and the report, until it's undone.
- Releasing, disposing and withdrawing are final, and the bag or report can't be corrected afterward.
- No bag, report or release is ever deleted, so a passenger's data is kept for good.
- Accounts have no quota.
- Agents share all reports. Each can read and correct any of them, whatever the airline.
- An agent learns that a report was matched, but not to which bag. A handler sees no reports.
- An admin sees neither bags nor reports, but can issue a token for any role. The first admin's only token is the `ADMIN_TOKEN` setting, and is revoked by changing that. Tokens that an admin issued outlast the admin's own.
