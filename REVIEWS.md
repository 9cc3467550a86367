# Reviews

## 2027-01-07, at e7c2097

**No bug found.**

### What I tried
All of it went over HTTP, to the server on Postgres.
- 120 random shelves and glossaries, against a model of README.md's rules. All 3,120 lists of matches and 3,600 paged searches agreed, as did the queues, and which reports had a question or a rival. They included ties, rejections, overlapping terms, and bags found at and just before each time limit.
- Odd text (NUL, SQL and array syntax, invisible characters, several scripts), odd times, and malformed queries and cursors.
- A stranger and each role, on the lists, searches, matches and releases. One `Idempotency-Key` sent 12 times at once, with another body, and by other callers.
- 30 races of nine releases against a correction, a disposal and a withdrawal, and 100 races for a glossary term.
- `kill -9` during 1,000 runs of bag, report and release, and then a restart and retries. Each was saved once, and a search's cursor still worked.
- 10,000 bags, up to the largest size and with the largest glossary. A search took less time than one report's matches. With smaller bags, 64 searches at once all got 200.

### For the owner to decide
Each follows a rule or a limit in README.md or NOTES.md, but could hurt a user. I saw each happen. The worst come first, and scores are for like-looking bags on a nearly empty shelf.

1. **The flying-time estimate can keep a bag from its owner, and nobody can overrule it.** Check in at Muscat at 08:00, with a 5 h 20 flight to Istanbul and then one here. A bag with the whole tag that's found here at 10:30 isn't listed, and its release gets 409.
2. **It also lets impossible bags go.** One found here a minute after check-in at London for New York was offered and released. So was one found 5 h 20 after check-in at New York, by way of London, and that match was strong.
3. **Rule 9 clashes with "a number later in an item keeps its weight".** Against a bag with an "iPhone 12", a report of "12-string guitar" scores 30. Corrected to "two 12-string guitars", it scores 57 and joins the queue. Likewise, a report of "drone" and "500 socks" scores 57 for a bag with a drone, and 51 with "1,000 socks". Should rule 9 only promise that one count word can be swapped for another?
4. **A search can miss an item that's there, with no warning.**
   - With an entry of "laptop" and "MacBook", a handler's or an agent's "MacBook" doesn't find a "laptop". This is NOTES.md's open question.
   - "hair dryer" finds "hair blow dryer", until an entry of "hair dryer" and "blowdryer" is added. Then a supervisor's search misses it, though a handler's still finds it.
   - Order matters for numbers. "gold bangle 22 karat" doesn't find "22 karat gold bangle", but "18 karat gold" does.
5. **Common ways to spell one word don't meet,** in matching or in a search. "عود" misses "العود", "عبايه" misses "عباية", "حلوي" misses "حلوى", "tshirt" misses "T-shirt", and "Loreal" misses "L'Oréal". Chinese has no spaces, so "电脑" (computer) misses "笔记本电脑" (laptop). README.md's limits name only the first.
6. **Wrong matches can fill the queue.** "3 pcs socks" is strong, at 57, for "6 pcs spoons". With 10,000 bags and 50 items in each, all 100 long reports whose bags weren't there had a strong match.
7. **A release doesn't notice that the report has changed.** Another agent replaced a report's passenger and contents, and the release still went through. A supervisor who had looked just before wouldn't know, and a release is final.
8. **An admin can act as a supervisor,** by replacing that account's token. The release is then recorded as the supervisor's.
9. **One agent can slow every supervisor.** After 1,500 reports of the costliest text, a page of `/matches` took 10 s, and a search of the reports 6 s.
10. **A worse bag can come first.** For a "PlayStation 5", an older bag's "PlayStation 4" ties and is listed ahead. README.md's "Dyson hair dryer" case also happens as it says.

I didn't see the rare 500 that README.md gives for a request for matches that takes about 2 s, and didn't aim at that moment.

## 2027-01-07, at b41bdcd

**One bug found.** It gives wrong matches and search results, but only for a few pairs of words.

### The bug
**Unrelated words are taken for one word, such as "skis" and "sky".**

- **Input.** On an empty shelf with no glossary, log a black hard suitcase with "sky blue shirt", and then a navy one with "skis". File a report of a black hard suitcase with "skis". None has a tag, and both bags are found after the flight lands here. Ask for the report's matches, and for `GET /bags?item=skis`.
- **The right answer.** The bag with the skis comes first, at 49, and the shirt's bag has 30. The search finds only the skis. That's what happens if the shirt is "pale blue". README.md says that only whole words are searched, and NOTES.md lists the differences that don't count. "Sky" isn't "ski" or its plural, and differs from it in none of those ways.
- **What it did.** The shirt's bag came first, as a strong match at 52, and led the report's entry in the queue. The owner's had 44. The search listed both bags, for a handler as well as a supervisor.
- **Other pairs.** Each of these reports was a strong 57 for a like-looking bag with only the other item: "silk ties" and "TI-84 calculator", "aloe vera gel" and "Alo leggings", "Raspberry Pi" and "apple pie", and "Jo Malone candle" and "Trader Joe's cookies". The singulars meet too: "ski" finds "sky blue shirt", and "tie" finds "TI-84 calculator".
- **The glossary can't part them.** Once "sky" is ignored, the owner's bag earns nothing for its skis, and a supervisor's search for "skis" gets 400. Once "skis" is a term, an entry for "sky" gets 409. And while only the shirt is held, `/unmatched-words` leaves out a report's "skis".

### What I tried
All of it went over HTTP, to the server on Postgres, and I looked where the last review didn't.
- Different words that might read alike, and what questions and rivals say, beyond whether there is one.
- Corrections with odd or empty contents and sub-microsecond times. Unknown, repeated and null fields.
- Two copies: a revoked token, and 64 callers at once making different releases and entries. 1,200 bags sent with retries while the database's connections were cut were each saved once.
- A server and a database set to Dubai time, with other date styles. 200 random journeys, each with a bag found at the earliest microsecond and one just before it. The code and the database's rule agreed.
- Upgrading a database in use from 7c93ac6. Its rows, tokens and `Idempotency-Key` still worked, and the first admin's stored token didn't.
- 50,000 bags and 25,000 reports of 50 items, over 500,000 disposed bags, and 16 searches at once of 10,000 long bags in Arabic. All got 200. So did 144 requests for matches that took about 2 s, so I didn't see README.md's rare 500 either.

### For the owner to decide
These add to the last review's ten. I saw each happen, on like-looking bags and a nearly empty shelf. The worst come first.

1. **Only a report's best bag gets a `rival`.** Two bags tie for a report of "drone". The second has a "kettle", and another open report has its whole tag. The reply asks about the kettle, with `rival` null, and the second bag's release goes through for good. Only that bag's own list shows the other report.
2. **The question can miss what would settle it.**
   - It asks for the receipt only if two tags contradict each other. Bags with `01761234??` and `????????99`, or with a whole tag and none, get "Do you have a photo", with no clues. NOTES.md's "differs" could be read either way.
   - It only compares the first two. Of three tied bags, if only the third has a "violin", it asks for a photo.
   - An item counts as not named if any one of its words is new. For a reported "saxophone", bags with "alto saxophone" and "saxophone" get the clue "alto saxophone", though their tags contradict each other. If two reports name a "saxophone", the clue is the bag's "Yamaha saxophone", and not its "chess set".
3. **Words earn wherever they are in a bag,** so one thing can earn several times. For a report of "Apple pencil", "MacBook sleeve", "Pro controller", "violin" and "drone", a bag with only an "Apple MacBook Pro" scores 101. One with the violin and the drone scores 66, and there's no question. Likewise, "silver ring" and "gold watch" tie with a reported "gold ring" and "silver watch".
4. **One agent can stop matching altogether.** README.md only says that it slows. With 7,000 reports of the costliest text (50 items of 80 "ﷺ"), a report's matches, `/matches` and `/unmatched-words` each got 504 after 30 s. Only an agent can withdraw them.
5. **More spellings don't meet,** in matching or in a search. "كتاب" misses "کتاب", which looks the same but is from a Persian or Urdu keyboard. "rakı" misses "RAKI", and "Smørrebrød" misses "smorrebrod". The French "thé" is read as filler, so it earns nothing and can't be searched for.
