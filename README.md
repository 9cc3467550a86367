# Matching Bags Without Tags

This HTTP service helps an airport return bags that have lost their tags. Handlers describe the bags that they find, and agents enter passengers' reports and flights. A supervisor gets the strong matches, with a question to ask when two are close, and releases each bag against one report.

Start with [running it](#running-it), [what's proved](#whats-proved-and-whats-only-tested) and its [limits](#limits). The rest is reference, on [routes](#routes), [scores](#how-a-match-is-scored), [words](#how-words-are-read), [the glossary](#the-glossary) and [searches](#searching-for-an-item).

## Running it

The server needs Postgres 14 or later, and creates its own tables. This runs it on the database in `DATABASE_URL`, or on a development one if that isn't set:

    stet build
    export ADMIN_TOKEN=$(openssl rand -hex 16)
    kit/bin/with-database tmp/main &
    curl -s -o /dev/null --retry 6 --retry-connrefused 127.0.0.1:8080/healthz

`AIRPORT` is this airport's code (DXB), and `HOST` and `PORT` are where it listens (127.0.0.1:8080). Behind a proxy, set `HOSTS` to the names that it's called by. Several copies can share a database.

In the same shell, hire three people, log a bag and file a report. On a new database, the bag and the report each get the id 1.

    api() { token=$1 route=$2; shift 2; curl -s "127.0.0.1:8080$route" -H "Authorization: Bearer $token" "$@"; echo; }
    hire() { api "$ADMIN_TOKEN" /accounts --json "{\"name\": \"$1\", \"role\": \"$2\"}" | cut -d'"' -f6; }
    handler=$(hire Hana handler) agent=$(hire Ali agent) supervisor=$(hire Sam supervisor)

    api $handler /bags --json '{"found_at": "2026-11-02T19:30:00+04:00", "place": "Belt 4",
      "description": {"color": "navy", "shape": "hard_suitcase", "tag": "????????56",
        "contents": ["alto saxophone", "shirts", "chess set"]}}'

    api $agent /reports --json '{"passenger": "Priya Nair", "contact": "priya@example.com",
      "checked_in_at": "2026-11-02T05:00:00Z",
      "flights": [{"number": "EK8", "from": "LHR", "to": "DXB",
        "departs_at": "2026-11-02T08:00:00Z", "arrives_at": "2026-11-02T19:00:00+04:00"}],
      "description": {"color": "black", "shape": "hard_suitcase", "tag": "0176123456",
        "contents": ["Saxophone", "shirt"]}}'

The supervisor asks for the queue of strong matches:

    api $supervisor /matches

The bag is there, though the passenger took navy for black. No other bag or report comes close, so there's no question and no rival.

```json
{"items": [{
  "report_id": 1,
  "description": {"color": "black", "shape": "hard_suitcase", "tag": "0176123456",
    "contents": ["Saxophone", "shirt"]},
  "bags": [{
    "id": 1, "total": 68, "is_strong": true,
    "points": {"color": 12, "shape": 10, "tag": 18, "contents": 28, "route": 0},
    "description": {"color": "navy", "shape": "hard_suitcase", "tag": "????????56",
      "contents": ["alto saxophone", "shirts", "chess set"]},
    "rival": null}],
  "question": null, "rival": null}],
 "next": null}
```

The supervisor releases it, and gets the record of that:

    api $supervisor /releases --json '{"bag_id": 1, "report_id": 1}'

```json
{"bag_id": 1, "report_id": 1, "released_by": 4, "released_at": "2026-11-03T06:15:59.848189Z"}
```

## What's proved, and what's only tested

`stet prove` checks the proofs, and `stet test --scripts` runs the tests. A proof holds for any bags, reports and glossary, and goes by the words that are left once an item has been read and the glossary applied. It covers the calls that return, and doesn't rule out a panic. It can't see what SQL does, so saving and loading the right rows is only tested, against a plain model.

### Releases

- **An impossible bag is never offered or released.** That's one that was found before check-in, or before it could have flown here, or that has a readable tag digit that differs. This is proved of the lists, the queue and every release, which are also proved to leave out rejected pairs. The time to fly is the estimate in [Limits](#limits). The database also checks each release for all three, though it skips the flying time for an older build that doesn't name its airport.
- **A possible bag is never ruled out,** however badly it's described. It's proved that only those three checks make a bag impossible, and that a bag passes them if it's found after its owner landed here, with no digit misread. That a valid release goes through is only tested.
- **A bag is released against only one report, and only by a supervisor.** It's proved that a release needs a supervisor, and a held bag and an open report that its transaction has locked. The database refuses a second release of either, a release by anyone else, and any later change to a release, its bag or its report. Races, crashes and lost replies are only tested.

### Who sees what

These proofs trust sign-in to find the caller's role. Sign-in, replacing and revoking tokens, and who may call each route are only tested.

- **An agent can't learn what's in a found bag.** It's proved that only a handler or a supervisor can query the bags, and only an agent or a supervisor the reports. Only an agent can write to a report, other than to mark it as matched, so no route can copy a bag's contents into one.
- **Only supervisors see scores, questions and the glossary.** It's proved that nobody else's request works out a score or a question, or reaches releases, rejections or the glossary. Apart from requests, only startup reaches the glossary.
- **A reply gives none of that away by other means.** This is only tested, by comparing what each role is sent when a bag, a match or the glossary differs. How long a reply takes isn't compared.

### Lists, rivals and questions

That the routes send the lists that were proved is only tested.

- **No better match is left out.** It's proved that a report's or a bag's list has every possible pair that isn't rejected, unless it has ten that rank at least as high. A page of the queue is proved to skip no report with a strong match, if the reports are loaded in order. That it has only such reports, shows their strong bags and comes to an end is only tested.
- **A whole tag comes first.** This is proved of every list. The rest of a reply's order, and that a whole tag is never close to a match without one, are only tested.
- **A listed bag has a rival just when another report fits it about as well or better.** This is proved, as is the rival's total. That it's the best such report, and that a report's rival is its best bag's, are only tested.
- **Nobody is asked for a photo when digits would do.** It's proved that there's another question if a digit that the report lacks could tell its best bag from a close one that's listed. Which question is asked, and its clues, are only tested, against a plain model. That a count never changes one, and that part of a longer term is never a clue, are only tested too.

### Scores

- **Each total follows [the table of points](#how-a-match-is-scored).** This is proved, as is that rarity counts each held bag once for each of its words. The exact weights, the points for colors and shapes, and whether flights call here are only tested.
- **A whole tag is always strong, and looks alone never are.** This is proved. Where a match becomes strong between 50 and 80, and that a reply marks the right ones, are only tested.
- **An unusual item never earns less than a common one,** however many words either takes, unless only the rarer is an everyday word. This is proved. Its bag is also proved to score as much if the rest fits as well, or at most 6 less in the "Dyson" case in [Limits](#limits).
- **A bag that shares a word always earns points,** however much else is listed. It's proved to get at least half of that word's weight, and never 0.
- **An everyday word never beats an unusual one on a shelf of under 100 bags.** It's proved to weigh at most 2 there. A bag that shares only that word ranks below one that shares a word that isn't everyday, if its looks and tag earn no more, though their totals can tie. No glossary entry makes a built-in everyday word unusual. That the shades are on the everyday list is only tested.

### Words, the glossary and searches

How an item is split into words is only tested. That includes plurals, and that the letters of a group read alike.

- **Swapping one count for another changes no total,** as in "2 shirts" and "twelve shirts". This is proved, if the rest of the item splits into the same words. Adding or removing a count isn't covered.
- **Two terms of one entry earn points, and a new entry never takes a bag's last points for contents,** unless the entry is ignored. Both are proved, as is that the glossary changes words just as [its section](#the-glossary) says. The proofs assume that no two entries have a term that reads the same. The database checks that of the saved readings, and keeps to 2,000 entries. The second proof also assumes that nobody can type an entry's own word, which is only tested.
- **Keeping the glossary** is only tested. That covers which entries are refused, that each has its own word and saves its terms' readings, entries that race, and the unmatched words. It also covers which terms a new build takes out, even if it crashes or several copies start at once.
- **A search for an item just as it was typed finds it,** unless it's refused. It's proved that such a search fits, and that any search fits just when one item has all the words that it requires. With no entries, that's all of its words. Which it requires otherwise is only tested. So are its pages, which show each fitting row of the list once, and no others, even if a bag leaves meanwhile.

## Limits

### A bag can go to the wrong person

- **The time to fly here is an estimate.** The service doesn't know where airports are, so it allows three quarters of the longest flight on the way here, from check-in. If the journey starts here or never calls here, only check-in counts. So a bag can be offered and released if it's found here a minute after check-in at London for New York, or 5 h 20 after check-in at New York, by way of London. And one that was sent straight here from Muscat, while its owner came by Istanbul, is ruled out if it's found within about four hours, even with a whole tag. Nobody can overrule that.
- **A release doesn't notice that the report has changed.** If an agent replaces its passenger or contents just after a supervisor has looked, the release still goes through, and is final.
- **An admin can act as a supervisor,** by replacing that account's token. A release is then recorded as the supervisor's.

### A wrong bag can look like the best match

- **The points haven't been tuned on real bags.** Among the 10,000 made-up bags in test/busy_airport.py, 96 in 100 owners' bags are strong and ranked first. Of the reports whose bags aren't there, which list 7 items of one word, 3 in 100 get a wrong strong match.
- **A long report needs no more points to be strong,** so chance words add up. With 50 items in every bag and report, 40 of them of three random words, each of 100 reports whose bags weren't there had a wrong strong match.
- **Words earn wherever they are in a bag,** so one thing can earn several times. For a report of "Apple pencil", "MacBook sleeve", "Pro controller", "violin" and "drone", a bag with only an "Apple MacBook Pro" scores 101, and one with the violin and the drone 66. Likewise, "silver ring" and "gold watch" tie with a reported "gold ring" and "silver watch".
- **An item is only as unusual as its rarest shared word.** A reported "Samsung phone" earns as much for a "Samsung television" as for a "phone", if those two words are as rare.
- **A missing item costs even for a word that no bag has,** which can put a commoner item's bag up to 6 points ahead. Say that three bags hold a "drone" and four a "hair dryer", and a report lists "drone" and "Dyson hair dryer". The drone earns 19 and the dryer 17, but the missing "Dyson" costs 6 and the missing drone 3, so the dryers' bags lead by 44 to 43.
- **Words can be misread,** so that different things match and one thing misses itself. Those limits are [beside the rules for words](#where-the-reading-goes-wrong).

### Searches and questions

- **A search can miss an item that's there, with no warning.** A handler's or an agent's "MacBook" doesn't find a "laptop", whatever the glossary says. Once "hair dryer" is a term, a supervisor's search for it misses "hair blow dryer". And "gold bangle 22 karat" misses "22 karat gold bangle", whose 22 is a count, though "18 karat gold" finds it.
- **A rival that alone has the whole tag still has a question,** as any rival that's far ahead does. That doesn't mean that the two are close, and the bag's own list has none.

### Speed

- **Each request for matches reads the whole backlog.** With 10,000 bags and 5,000 reports, one report's matches take about 0.2 s and a page of the queue up to 1 s, and five times that size takes five times as long. With 50 items in everything, they take about 0.8 s and up to 2 s. `/unmatched-words` and a page of a search take no longer than about one report's matches. A glossary of 1,000 entries of five terms adds little, and the largest adds about half a second, to startup too.
- **A request for matches that takes about 2 s can, rarely, get 500,** if it reaches that limit on CPU time just as matching ends. It's safe to ask again.
- **Accounts have no quota, so one agent can slow matching, or stop it.** With 1,500 reports of the costliest text, matches and a search of the reports take over 5 s. With 7,000, matches and `/unmatched-words` get 504 after 30 s. Only an agent can withdraw them.

## Routes

Each account has one role, and no role includes another.

| Route | Who | What |
|-|-|-|
| `POST /accounts`, `GET /accounts` | admin | Add an account and get its token, or list them |
| `POST`, `DELETE /accounts/:id/token` | admin | Replace or revoke a token. The first admin's gets 409, so change `ADMIN_TOKEN` instead |
| `POST /bags`, `PUT /bags/:id` | handler | Log a bag, or correct it |
| `GET /bags`, `GET /bags/:id` | handler, supervisor | `?status=` is `held` (the default), `released` or `disposed`. `?item=` searches the list |
| `POST /reports`, `PUT /reports/:id` | agent | File a report about one bag, or correct it |
| `POST /reports/:id/withdraw` | agent | Close a report without a bag |
| `GET /reports`, `GET /reports/:id` | agent, supervisor | `?status=` is `open` (the default), `matched` or `withdrawn`. `?item=` searches the list |
| `GET /matches` | supervisor | The open reports that have a strong match, oldest first |
| `GET /reports/:id/matches`, `GET /bags/:id/matches` | supervisor | The ten best matches, strong or not |
| `PUT`, `DELETE /reports/:id/rejections/:bag_id` | supervisor | Say that it isn't this bag, or undo that |
| `GET /reports/:id/rejections` | supervisor | The bags that were rejected for a report |
| `POST /releases` | supervisor | Confirm a match, or get 409 with the reason that it can't be |
| `GET /releases` | supervisor | Who released what, and when. It takes `?bag_id=` and `?report_id=` |
| `POST /bags/:id/dispose` | supervisor | Take a bag off the shelf without a report |
| `POST /glossary`, `GET /glossary` | supervisor | Add an entry and get its `id`, or list them as typed, oldest first |
| `PUT`, `DELETE /glossary/:id` | supervisor | Replace or remove an entry |
| `GET /unmatched-words` | supervisor | The 50 words that the most open reports have and no held bag has |
| `GET /healthz` | anyone | Whether the server is up |

A list takes `?limit=`, up to 100, and `?after=` with the last page's `next`. A page of `/matches` tries at most 1,000 reports, so even if it's empty, go on until `next` is null. The same goes for a search, and other lists leave `next` out of their last page. A write that's sent again within a day with the same `Idempotency-Key` header isn't done twice, apart from replacing a token. A repeat of `POST /accounts` gets 409, since its token isn't kept.

A description has:
- `color`: black, gray, silver, white, beige, brown, gold, yellow, orange, red, maroon, pink, purple, navy, blue, teal, green, olive or patterned.
- `shape`: hard_suitcase, soft_suitcase, duffel, backpack, garment_bag, trunk, box, bundle, long_case or other.
- `tag`: the ten digits, with `?` for each that can't be read. Leave it out if there are none.
- `contents`: up to 50 items, each of up to 80 characters of free text. **Enter one thing in each item,** since no program can tell where one thing ends. A report of "violin and drone" earns for only one of them.

## How a match is scored

Each bag that isn't [impossible or rejected](#releases) gets points:

| For | Points |
|-|-|
| Color | 20 if it's the same, and 12 if it's similar, like navy and black |
| Shape | 10 if it's the same, and 5 if it's similar |
| Tag | 1 for each of the first four digits, 9 for each of the last six, and 30 more for all ten |
| Contents | Up to 30 for each of the report's items that the bag has, less a fifth of the weight of those that it lacks. At most half of what's earned is taken off |
| Route | −8 if the flights never call here |

A word **weighs** up to 30, by how few held bags have it: about 1 if half do, 5 for a tenth, and 19 for a hundredth. It belongs to the first of the report's items that has it. If the bag has any of an item's words, anywhere in its contents, the item earns the heaviest of those, and costs nothing. Otherwise it's missing, and weighs what its heaviest word does. An item that's left with no words earns and costs nothing. The fifth and the half are rounded down.

A match is **strong** at 50 points. That rises by 3 each time the shelf doubles from 100 bags, up to 80, since a fuller shelf has better chance matches.

Two matches within 10 points are **close**, and the reply then has a `question`. Its `ask` gives nothing away, and its `clues` say which answer points to which bag. NOTES.md says how it's chosen.

Each bag in a report's list, and in the queue, has a `rival`, which is null unless another report fits that bag about as well or better. It names the best such report, and has a question for both passengers. The report's own `rival` is its best bag's.

A match whose ten digits all agree has the **whole tag**. It comes before every match without that, whatever their totals, and the two are never close. If only one of two reports has a bag's whole tag, it's the other's rival for that bag, and never the reverse.

## How words are read

Items, glossary terms and searches are all read in this way, and are still shown as typed.

1. **A word ends** at a space, a punctuation mark or a symbol such as ™. It counts once in a description.
2. **Case and accents don't matter.** Nor do invisible characters, Arabic and Hebrew vowel marks, or Hindi's dot below a letter. Other marks, such as the vowels of Indian scripts and Thai, are part of the spelling.
3. **Each of these groups is one letter,** even in the built-in lists: ة, ه and ہ; ى, ي and ی; ك and ک; ı and i; ø and o; ł and l.
4. **Counts are dropped.** An item's first word is a count if it's all digits, whether Western, Arabic, Persian or Urdu. So are these, anywhere: the words one to twelve, dozen, dozens, few, several, many and assorted. The 14 of "iPhone 14" is kept, and so are "35mm" and the "TENS" of "TENS unit".
5. **Filler is dropped,** such as "of" and "and" in English and Arabic. So is a single ASCII letter or digit.
6. **A word meets its regular English plurals.** But one of two or three letters or digits that ends in i or o meets only itself, with or without a final s. So "skis" isn't "sky" and "Alo" isn't "aloe", though "iris" still meets "irises".
7. **Everyday words weigh about 1 on a small shelf.** They include "socks", "blue" and these **shades**: navy, beige, maroon, purple, teal, orange, patterned, dark and light. Gold, silver and olive are also things, and keep their weight.

Any other word is weighed as an unusual one, and has no synonym or translation, unless [the glossary](#the-glossary) says otherwise.

### Where the reading goes wrong

- **The built-in lists are short.** On a small shelf, one shared word that isn't on them makes like-looking bags a strong match, as "3 pcs socks" is for "6 pcs spoons". That goes for "2x", "x2", "his", "twenty", "turquoise", counts and shades in Arabic words, and everyday words and filler in languages such as Hindi. The glossary can ignore them, or make them everyday.
- **A single Western digit isn't compared.** "PlayStation 5" ties with "PlayStation 4", so the older bag comes first, and the question asks for a photo.
- **A word's job can be mistaken.** The number in "501 jeans" is taken for a count, the last word of "bike light" or "bag of oranges" for a shade, and the French "thé" for filler. The 12 of "shirts, 12" or "10-12" is weighed as an unusual word, and so is the "000" of "1,000 socks", which can then cost more than "500 socks".
- **Adding or removing a count can change a score.** The 12 is a count in "12-string guitar", but in "two 12-string guitars" it matches an "iPhone 12".
- **No simple rule knows every plural.** Longer words that differ only in a final y, i or ie, or in o or oe, are taken for one, so "Sony" matches "Soni". So are "tie" and "Ty". "Go" misses "goes", and "mouse" misses "mice". Of nouns that end in one s, only a few such as "lens" and "thermos" meet their plurals. The glossary can join two words, but can't part them.
- **Other ways to spell one word don't meet.** "tshirt" misses "T-shirt", and "Loreal" misses "L'Oréal". Arabic with an attached "the" or "and" is another word, so "العود" misses "عود", and "١٤" misses "14". Chinese has no spaces, so "电脑" misses "笔记本电脑".
- **A number by itself can't be a term or a search,** since it's a count. Write "my 501" for the word "501", or "1,000" for "000".
- **A glossary entry applies everywhere.** Listing "tablet" with "iPad" also catches medicine.
- **A longer term's own words keep their weight,** even in an `everyday` entry. To make "hair dryer" ordinary, "hair" and "dryer" need everyday entries too.

## The glossary

Supervisors keep one glossary, of up to 2,000 entries such as this:

    api $supervisor /glossary --json '{"kind": "same", "terms": ["laptop", "MacBook", "حاسوب"]}'

| `kind` | Its terms |
|-|-|
| `same` | Name one thing |
| `everyday` | Name one thing, which is as ordinary as socks |
| `ignored` | Say nothing, like "pcs" |

An entry has 1 to 20 terms of up to 80 characters. Each must give one to four words, or exactly one if it's ignored, or else the entry gets 400. A term that reads the same as another entry's gets 409, and so does a 2,001st entry. A change applies from the next request, on every copy of the server, and to old bags and reports too.

Terms are sought among an item's words before any entry applies. They may overlap, and all apply. Scores and questions go by the words that are left.
- An ignored word is dropped.
- Any other entry has a word of its own, which replaces each of its one-word terms.
- A longer term, whose words stand together and in order within one item, adds the entry's word to that item. The item keeps those words too, so "hair dryer" still matches "dryer".
- An entry's word is weighed and shared like any other. It's everyday if its kind is, or if one of its terms has only built-in everyday words, as "sneakers" and "dark blue" do.

`GET /unmatched-words` suggests what to add. Its `items` are the 50 words that the most open reports have and no held bag has, and ties go to the one that was written first. A word doesn't count where a report has it as a term or part of one. Each has `reports`, how many have it; `item`, the first item with it in the oldest of those; and `word`, its spelling there, without case or accents.

**A new build may take saved terms out,** if it reads words differently. Each copy reads the saved terms again as it starts. If two entries then have a term that reads the same, it's taken out of the newer. So is any term that's left with no words, and an entry with no terms left goes. That can't be undone, and the log names each entry. If a copy of the older build saves an entry after that, restart a new copy.

## Searching for an item

`GET /bags` and `GET /reports` take `?item=`, with up to 80 characters. Whoever may read a list may search it.

    api $supervisor '/bags?status=released&item=alto%20saxophones'

- The text is read as one item is. A search that's too long, or is left with no words, gets 400. One that finds nothing gets an empty list.
- A bag or report is listed, once, if a single one of its items has all of those words, in any order. Only contents are searched, and only whole words.
- **Only a supervisor's search uses the glossary.** A handler's or an agent's goes as if there were no entries, since nothing that they're sent may depend on it.
- A word that's in the search only as part of a longer term isn't required, but the term's entry is. So with an entry for both, "hair dryer" finds "blowdryer", and no longer finds "dryer for hair".
- Rows keep their order and fields, and `status`, `after` and `next` work as they do on the whole list. `limit` counts the rows found. A page tries at most 10,000 rows, so even if it's short or empty, go on until `next` is null.
