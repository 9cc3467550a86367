# Notes

## Open questions about the spec
- **Should a missing item cost for a word that no bag has?** It does, since it weighs what its heaviest word does. That can put a commoner item's bag first, against the sense of rule 6. Three bags hold a "drone" and four a "hair dryer", and a report lists "drone" and "Dyson hair dryer". The drone earns 19 and the dryer 17, but the missing "Dyson" costs 6 and the missing drone 3, so the dryers' bags lead by 44 to 43. One such item gives a lead of at most 6. If every missing item cost the same, there'd be none.
- **Should a long report need more points to be strong?** It doesn't. One word earns an item, and half of what's earned is always kept, so chance words add up. With 10,000 made-up bags, and 50 items in every bag and report, 40 of them of three random words, each of 100 reports whose bags weren't there had a wrong strong match. With 7 items of one word, 3 in 100 do. The bar could rise with the number of items.
- **Should a rival that alone has the whole tag come with a question?** The two reports are never close, so the bag's list has none. But the `rival` still has its own, as any rival that's far ahead does, since the supervisor may want to ask both passengers.

## Rules that must always hold
1. A bag that was found before I checked in is never offered or released as mine.
2. A bag whose readable tag digits differ from mine, at any position, is never offered or released as mine.
3. A bag is released against only one report, and only by a supervisor.
4. An agent who takes reports can't learn what's in a found bag.
5. A bag that could be mine, going by the estimated time to fly here, is never ruled out, however badly I describe its looks and contents.
6. An unusual item of mine that's in a bag never counts for less than a common one, however many words either takes.
7. A bag that was found before it could have flown here, going by the estimated time, is never offered or released as mine.
8. Only supervisors see scores and questions, since either would give away what's in a found bag.
9. Changing how many of an item I say there were, with a count as README.md defines it, never changes a score.
10. On a nearly empty shelf, sharing only counts and one of README.md's shades never beats sharing one unusual item.
11. A bag that shares an unusual item with my report always earns points for it, however much else I list.
12. A bag whose whole tag agrees with mine is never listed behind one with fewer readable digits.

## Other rules
- The time to fly here is an estimate. A bag can have flown here once three quarters of the longest flight on the way has passed since check-in. If the journey starts here, or never calls here, only check-in counts. A bag that's found at the very moment is a candidate.
- Flights that never call here only lower the score, since bags are misrouted.
- `found_at` and `checked_in_at` can't be before 1970, or more than five minutes ahead. Every time needs its offset from UTC.
- A report has 1 to 12 flights. Each leaves from where the last landed, and no earlier. The first doesn't leave before check-in, and the last lands within a year of it.
- A word ends at a space, a punctuation mark or a symbol such as ™. It counts once in a description.
- Words are compared without case, accents, Arabic and Hebrew vowel marks, Hindi's dot below a letter, invisible characters, regular English plural endings, English and Arabic filler such as "of" and "and", or single ASCII letters and digits. Other marks, such as the vowels of Indian scripts and Thai, are part of the spelling.
- Irregular plurals such as "mice" aren't known. Of nouns that end in one s, only a few such as "lens" and "thermos" meet their plurals.
- Only the first group of digits is a count, as in "1,000" or "12-string guitar". "Dozens" is a count, but other plurals of count words aren't, as in "TENS unit". Arabic digits include their Persian and Urdu forms.
- A single Western digit isn't compared, even where it names a model.
- Only the words on the built-in lists are counts, filler or everyday words, apart from an item's first number. Any other word is weighed as an unusual one.
- Arabic with an attached "the" or "and", or with other digits, is a different word.
- Contents aren't translated, and have no synonyms. So handlers and agents have to agree on a language.
- Rarity is counted as if there were 400 more bags, half of which hold each everyday word, such as "socks" or "blue". So socks aren't rare on a nearly empty shelf.
- Of two matches with one total, if both or neither have the whole tag, the one whose shared words weigh more comes first. If that ties too, it's the bag or report that was entered first.
- A whole tag moves a bag to the top of its report's entry in the queue. The reports there are still oldest first.
- Between two bags, the question is about the first of these that differs: an unusual item that the passenger hasn't named, the tag, the color, the shape, or any item. Between two reports, it's an unusual item that neither has named, or else the tag. Failing all that, it asks for a photo.
- A supervisor may release a weak match, but not one that's ruled out or rejected. A rejection outlasts corrections to the bag and the report, until it's undone.
- Releasing, disposing and withdrawing are final, and the bag or report can't be corrected afterward.
- No bag, report or release is ever deleted, so a passenger's data is kept for good.
- Accounts have no quota.
- Agents share all reports. Each can read and correct any of them, whatever the airline.
- An agent learns that a report was matched, but not to which bag. A handler sees no reports.
- An admin sees neither bags nor reports, but can issue a token for any role. The first admin's only token is the `ADMIN_TOKEN` setting, and is revoked by changing that. Tokens that an admin issued outlast the admin's own.
