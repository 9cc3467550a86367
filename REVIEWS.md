# Reviews

## 2027-01-07, at e7c2097

**No bug found.**

### What I tried
All of it went over HTTP, to the server on Postgres.
- 120 random shelves and glossaries, against a model of README.md's rules. All 3,120 lists of matches and 3,600 paged searches agreed, as did the queues, and which reports had a question or a rival. They included ties, rejections, overlapping terms, and bags found at and just before each time limit.
- Odd text (NUL, SQL and array syntax, invisible characters, several scripts), odd times, and malformed queries and cursors.
- A stranger and each role, on the lists, searches, matches and releases. One `Idempotency-Key` sent 12 times at once, with another body, and by other callers.
- 30 races of nine releases against a correction, a disposal and a withdrawal, and 100 races for a glossary term.
- `kill -9` during 1,000 runs of bag, report and release, and then a restart and retries. Each was saved once, and a search's cursor still worked.
- 10,000 bags, up to the largest size and with the largest glossary. A search took less time than one report's matches. With smaller bags, 64 searches at once all got 200.

### For the owner to decide
Each follows a rule or a limit in README.md or NOTES.md, but could hurt a user. I saw each happen. The worst come first, and scores are for like-looking bags on a nearly empty shelf.

1. **The flying-time estimate can keep a bag from its owner, and nobody can overrule it.** Check in at Muscat at 08:00, with a 5 h 20 flight to Istanbul and then one here. A bag with the whole tag that's found here at 10:30 isn't listed, and its release gets 409.
2. **It also lets impossible bags go.** One found here a minute after check-in at London for New York was offered and released. So was one found 5 h 20 after check-in at New York, by way of London, and that match was strong.
3. **Rule 9 clashes with "a number later in an item keeps its weight".** Against a bag with an "iPhone 12", a report of "12-string guitar" scores 30. Corrected to "two 12-string guitars", it scores 57 and joins the queue. Likewise, a report of "drone" and "500 socks" scores 57 for a bag with a drone, and 51 with "1,000 socks". Should rule 9 only promise that one count word can be swapped for another?
4. **A search can miss an item that's there, with no warning.**
   - With an entry of "laptop" and "MacBook", a handler's or an agent's "MacBook" doesn't find a "laptop". This is NOTES.md's open question.
   - "hair dryer" finds "hair blow dryer", until an entry of "hair dryer" and "blowdryer" is added. Then a supervisor's search misses it, though a handler's still finds it.
   - Order matters for numbers. "gold bangle 22 karat" doesn't find "22 karat gold bangle", but "18 karat gold" does.
5. **Common ways to spell one word don't meet,** in matching or in a search. "عود" misses "العود", "عبايه" misses "عباية", "حلوي" misses "حلوى", "tshirt" misses "T-shirt", and "Loreal" misses "L'Oréal". Chinese has no spaces, so "电脑" (computer) misses "笔记本电脑" (laptop). README.md's limits name only the first.
6. **Wrong matches can fill the queue.** "3 pcs socks" is strong, at 57, for "6 pcs spoons". With 10,000 bags and 50 items in each, all 100 long reports whose bags weren't there had a strong match.
7. **A release doesn't notice that the report has changed.** Another agent replaced a report's passenger and contents, and the release still went through. A supervisor who had looked just before wouldn't know, and a release is final.
8. **An admin can act as a supervisor,** by replacing that account's token. The release is then recorded as the supervisor's.
9. **One agent can slow every supervisor.** After 1,500 reports of the costliest text, a page of `/matches` took 10 s, and a search of the reports 6 s.
10. **A worse bag can come first.** For a "PlayStation 5", an older bag's "PlayStation 4" ties and is listed ahead. README.md's "Dyson hair dryer" case also happens as it says.

I didn't see the rare 500 that README.md gives for a request for matches that takes about 2 s, and didn't aim at that moment.
