# Matching Bags Without Tags

An HTTP service on Postgres that matches untagged luggage to passengers' loss reports. Handlers describe the bags that they find, and agents enter reports and flights. Supervisors get the strong matches, with a question to ask when two are close, and release each bag against one report.

## Running it

`stet build` writes the server to tmp/main. It needs Postgres 14 or later, and creates its own tables. Several copies can share a database.

    export ADMIN_TOKEN=$(openssl rand -hex 16)
    kit/bin/with-database tmp/main &

That uses the Postgres in `DATABASE_URL`, or starts a development one if that isn't set. `AIRPORT` is this airport's code (DXB), and `HOST` and `PORT` are where it listens (127.0.0.1:8080). Behind a proxy, set `HOSTS` to the names that it's called by.

Once it's up, this hires three people, and takes one bag from found to released:

    api() { token=$1 path=$2; shift 2; curl -s "127.0.0.1:8080$path" -H "Authorization: Bearer $token" "$@"; echo; }
    hire() { api "$ADMIN_TOKEN" /accounts --json "{\"name\": \"$1\", \"role\": \"$2\"}" | cut -d'"' -f6; }
    handler=$(hire Hana handler) agent=$(hire Ali agent) supervisor=$(hire Sam supervisor)

    api $handler /bags --json '{"found_at": "2026-11-02T19:30:00+04:00", "place": "Belt 4",
      "description": {"color": "navy", "shape": "hard_suitcase", "tag": "????????56",
        "contents": ["alto saxophone", "shirts", "chess set"]}}'

    api $agent /reports --json '{"passenger": "Priya Nair", "contact": "priya@example.com",
      "checked_in_at": "2026-11-02T05:00:00Z",
      "flights": [{"number": "EK8", "from": "LHR", "to": "DXB",
        "departs_at": "2026-11-02T08:00:00Z", "arrives_at": "2026-11-02T19:00:00+04:00"}],
      "description": {"color": "black", "shape": "hard_suitcase", "tag": "0176123456",
        "contents": ["Saxophone", "shirt"]}}'

    api $supervisor /matches
    api $supervisor /releases --json '{"bag_id": 1, "report_id": 1}'

## Routes

Each account has one role, and no role includes another.

| Route | Who | What |
|-|-|-|
| `POST /accounts`, `GET /accounts` | admin | Add an account and get its token, or list them |
| `POST`, `DELETE /accounts/:id/token` | admin | Replace or revoke a token. The first admin's gets 409, so change `ADMIN_TOKEN` instead |
| `POST /bags`, `PUT /bags/:id` | handler | Log a bag, or correct it |
| `GET /bags`, `GET /bags/:id` | handler, supervisor | `?status=` is `held` (the default), `released` or `disposed`. `?item=` searches the list |
| `POST /reports`, `PUT /reports/:id` | agent | File a report about one bag, or correct it |
| `POST /reports/:id/withdraw` | agent | Close a report without a bag |
| `GET /reports`, `GET /reports/:id` | agent, supervisor | `?status=` is `open` (the default), `matched` or `withdrawn`. `?item=` searches the list |
| `GET /matches` | supervisor | The open reports that have a strong match, oldest first |
| `GET /reports/:id/matches`, `GET /bags/:id/matches` | supervisor | The ten best matches, strong or not |
| `PUT`, `DELETE /reports/:id/rejections/:bag_id` | supervisor | Say that it isn't this bag, or undo that |
| `GET /reports/:id/rejections` | supervisor | The bags that were rejected for a report |
| `POST /releases` | supervisor | Confirm a match, or get 409 with the reason that it can't be |
| `GET /releases` | supervisor | Who released what, and when. It takes `?bag_id=` and `?report_id=` |
| `POST /bags/:id/dispose` | supervisor | Take a bag off the shelf without a report |
| `POST /glossary`, `GET /glossary` | supervisor | Add an entry and get its `id`, or list them as typed, oldest first |
| `PUT`, `DELETE /glossary/:id` | supervisor | Replace or remove an entry |
| `GET /unmatched-words` | supervisor | The 50 words that the most open reports have and no held bag has |
| `GET /healthz` | anyone | Whether the server is up |

A list takes `?limit=`, up to 100, and `?after=` with the last page's `next`. A page of `/matches` tries at most 1,000 reports, so even if it's empty, go on until `next` is null. The same goes for a search, and other lists leave `next` out of their last page. A write that's sent again within a day with the same `Idempotency-Key` header isn't done twice, apart from replacing a token. A repeat of `POST /accounts` gets 409, since its token isn't kept.

A description has:
- `color`: black, gray, silver, white, beige, brown, gold, yellow, orange, red, maroon, pink, purple, navy, blue, teal, green, olive or patterned.
- `shape`: hard_suitcase, soft_suitcase, duffel, backpack, garment_bag, trunk, box, bundle, long_case or other.
- `tag`: the ten digits, with `?` for each that can't be read. Leave it out if there are none.
- `contents`: up to 50 items, each of up to 80 characters of free text. **Enter one thing in each item,** since no program can tell where one thing ends. A report of "violin and drone" earns for only one of them.

## How a match is scored

A bag is ruled out if it was found before check-in, if it was found before it could have flown here, or if a digit that's readable on both tags differs. The others get points:

| For | Points |
|-|-|
| Color | 20 if it's the same, and 12 if it's similar, like navy and black |
| Shape | 10 if it's the same, and 5 if it's similar |
| Tag | 1 for each of the first four digits, 9 for each of the last six, and 30 more for all ten |
| Contents | Up to 30 for each of the report's items that the bag has, less a fifth of the weight of those that it lacks. At most half of what's earned is taken off |
| Route | −8 if the flights never call here |

A word **weighs** up to 30, by how few held bags have it: about 1 if half do, 5 for a tenth, and 19 for a hundredth. It belongs to the first of the report's items that has it. If the bag has any of an item's words, anywhere in its contents, the item earns the heaviest of those, and costs nothing. Otherwise it's missing, and weighs what its heaviest word does. An item that's left with no words earns and costs nothing. The fifth and the half are rounded down.

No program can tell how rare a phrase is, so **an item is only as unusual as its rarest shared word.** A reported "Samsung phone" earns as much for a "Samsung television" as for a "phone", if those two words are as rare.

Wherever words are compared, including in the built-in lists, each of these **groups** is one letter: ة, ه and ہ; ى, ي and ی; ك and ک; ı and i; ø and o; ł and l.

A word meets its regular English plurals. But one of two or three letters that ends in i or o meets only itself, with or without a final s, so "skis" isn't "sky" and "Alo" isn't "aloe".

A **count** earns nothing, costs nothing when the bag lacks it, and doesn't affect rarity or the choice of a question. An item's first word is a count if it's all digits, Western or Arabic. So are these, anywhere in an item: the words one to twelve, dozen, few, several, many and assorted. A number later in an item, as in "iPhone 14", and a word such as "35mm", keep their weight. A single Western digit has none, wherever it is. Items are still shown as typed.

These **shades** are everyday words, as blue is, and so get about 1 point on a small shelf: navy, beige, maroon, purple, teal, orange, patterned, dark and light. Gold, silver and olive are also things, and keep their weight.

No program can tell what every word is doing, and these rules are all that this one knows. It takes the number in "501 jeans" for a count, and the last word of "bike light" or "bag of oranges" for a shade. It weighs "twenty", "turquoise", the number in "shirts, 12", and counts and shades in Arabic words, as it would any unusual word.

A match is **strong** at 50 points. That rises by 3 each time the shelf doubles from 100 bags, up to 80, since a fuller shelf has better chance matches.

Two matches within 10 points are **close**, and the reply then has a `question`. Its `ask` gives nothing away, and its `clues` say which answer points to which bag. If a report's first two bags would get the question for a photo, the best is tried against each later one that's close.

Each bag in a report's list, and in the queue, has a `rival`, which is null unless another report fits that bag about as well or better. It names the best such report, and has a question for both passengers. The report's own `rival` is its best bag's.

A match whose ten digits all agree has the **whole tag**. It comes before every match without that, whatever their totals, and the two are never close. If only one of two reports has a bag's whole tag, it's the other's rival for that bag, and never the reverse.

## The glossary

Supervisors keep one glossary, of up to 2,000 entries such as this:

    api $supervisor /glossary --json '{"kind": "same", "terms": ["laptop", "MacBook", "حاسوب"]}'

| `kind` | Its terms |
|-|-|
| `same` | Name one thing |
| `everyday` | Name one thing, which is as ordinary as socks |
| `ignored` | Say nothing, like "pcs" |

An entry has 1 to 20 terms of up to 80 characters. Each is read into words as an item is, and must give one to four, or exactly one if it's ignored. Anything else gets 400. A term that reads the same as another entry's gets 409, and so does a 2,001st entry. A change applies from the next request, on every copy of the server, and to old bags and reports too. Items are still shown as typed.

**A new build may take saved terms out,** if it reads words differently, as the one that brought in the groups of letters does. Each copy reads the saved terms again as it starts. If two entries then have a term that reads the same, it's taken out of the newer. So is any term that's left with no words, and an entry with no terms left goes. That can't be undone, and the log names each entry. If a copy of the older build saves an entry after that, restart a new copy.

**An entry applies everywhere,** since no program can tell what a word means in its place. Listing "tablet" with "iPad" also catches medicine.

Terms are sought among an item's words before any entry applies. They may overlap, and all apply.
- An ignored word is dropped.
- Any other entry has a word of its own, which replaces each of its one-word terms.
- A longer term, whose words stand together and in order within one item, adds the entry's word to that item. The item keeps those words too, so "hair dryer" still matches "dryer".
- An entry's word is weighed and shared like any other. It's everyday if its kind is, or if one of its terms has only built-in everyday words, as "sneakers" and "dark blue" do.
- Questions go by these words, but one that's there only as part of a longer term is never the reason for a clue.

`GET /unmatched-words` suggests what to add. Its `items` are the 50 words that the most open reports have and no held bag has, and ties go to the one that was written first. A word doesn't count where a report has it as a term or part of one. Each has `reports`, how many have it; `item`, the first item with it in the oldest of those; and `word`, its spelling there, without case or accents.

## Searching for an item

`GET /bags` and `GET /reports` take `?item=`, with up to 80 characters. Whoever may read a list may search it.

    api $supervisor '/bags?status=released&item=alto%20saxophones'

- The text is read into words as one item is, so case, accents, plurals, counts and filler don't matter. A search that's too long, or is left with no words, gets 400. One that finds nothing gets an empty list.
- A bag or report is listed, once, if a single one of its items has all of those words, in any order. Only contents are searched, and only whole words.
- **Only a supervisor's search uses the glossary.** A handler's or an agent's goes as if there were no entries, since nothing that they're sent may depend on it.
- A word that's in the search only as part of a longer term isn't required, but the term's entry is. So with an entry for both, "hair dryer" finds "blowdryer", and no longer finds "dryer for hair".
- Rows keep their order and fields, and `status`, `after` and `next` work as they do on the whole list. `limit` counts the rows found. A page tries at most 10,000 rows, so even if it's short or empty, go on until `next` is null.

## Limits

- **The time to fly here is an estimate.** It goes by the passenger's longest flight, since the service doesn't know where airports are. So a bag that's found here a minute after check-in at London for New York is offered. So is one that's found 5 h 20 after check-in at New York, by way of London, and either can be released. And one that was sent straight here from Muscat, while its owner came by Istanbul, is ruled out if it's found within about four hours, even with a whole tag. Nobody can overrule that.
- **No simple rule knows every plural.** Longer words that differ only in a final y, i or ie, or in o or oe, are taken for one, so "Sony" matches "Soni". So are "tie" and "Ty". "Go" misses "goes", and "mouse" misses "mice". The glossary can join two words, but can't part them.
- **A single Western digit isn't compared.** "PlayStation 5" ties with "PlayStation 4", so the older bag comes first, and the question asks for a photo.
- **Adding or removing a count can change a score.** The 12 is a count in "12-string guitar", but in "two 12-string guitars" it matches an "iPhone 12". And since only the first group of digits is a count, "1,000 socks" can cost more than "500 socks".
- **The built-in lists of counts, filler and everyday words are short.** On a small shelf, one shared word that isn't on them makes like-looking bags a strong match, as "3 pcs socks" is for "6 pcs spoons". That includes "2x", "x2", "pcs", "his", the "000" of "1,000", the 12 of "10-12", and everyday words and filler in languages such as Hindi. The glossary can ignore them, or make them everyday.
- **A longer term's own words keep their weight,** even in an `everyday` entry. To make "hair dryer" ordinary, "hair" and "dryer" need everyday entries too.
- **A number by itself can't be a term or a search,** since it's read as a count. Write "my 501" for the word "501", or "1,000" for "000".
- **Arabic with an attached "the" or "and", or with other digits, is a different word.** "العود" doesn't match "عود", nor does "١٤" match "14".
- **Other ways to spell one word don't meet either.** "tshirt" misses "T-shirt", and "Loreal" misses "L'Oréal". Chinese has no spaces, so "电脑" misses "笔记本电脑". The French "thé" is read as the filler "the", so it earns nothing and can't be searched for.
- **Words earn wherever they are in a bag,** so one thing can earn several times. For a report of "Apple pencil", "MacBook sleeve", "Pro controller", "violin" and "drone", a bag with only an "Apple MacBook Pro" scores 101, and one with the violin and the drone 66. Likewise, "silver ring" and "gold watch" tie with a reported "gold ring" and "silver watch".
- **A search can miss an item that's there, with no warning.** A handler's or an agent's "MacBook" doesn't find a "laptop", whatever the glossary says. Once "hair dryer" is a term, a supervisor's search for it misses "hair blow dryer". And "gold bangle 22 karat" misses "22 karat gold bangle", whose 22 is a count, though "18 karat gold" finds it.
- **A missing item costs even for a word that no bag has,** which can put a commoner item's bag first. Three bags hold a "drone" and four a "hair dryer", and a report lists "drone" and "Dyson hair dryer". The drone earns 19 and the dryer 17, but the missing "Dyson" costs 6 and the missing drone 3, so the dryers' bags lead by 44 to 43. One such item gives a lead of at most 6.
- **A long report needs no more points to be strong,** so chance words add up. With 10,000 made-up bags, and 50 items in every bag and report, 40 of them of three random words, each of 100 reports whose bags weren't there had a wrong strong match. With 7 items of one word, 3 in 100 do.
- **A `rival` that alone has the whole tag still has a question,** as any rival that's far ahead does. That doesn't mean that the two are close, and the bag's own list has none.
- **A request for matches that takes about 2 s can, rarely, get 500.** Matching may run past that limit on CPU time, but a request that reaches it just as matching ends is stopped. It's safe to ask again.
- **A release doesn't notice that the report has changed.** If an agent replaces its passenger or contents just after a supervisor has looked, the release still goes through, and is final.
- **An admin can act as a supervisor,** by replacing that account's token. A release is then recorded as the supervisor's.
- **Accounts have no quota, so one agent can slow matching, or stop it.** 1,500 reports of the costliest text make each request for matches, and a search of the reports, take over 5 s. With 7,000, matches and `/unmatched-words` get 504 after 30 s. Only an agent can withdraw them.

## What's proved, and what's tested

The numbers are those of the rules in NOTES.md. A proof can't see what a SQL statement does, so each starts from the rows that were loaded. It covers the calls that return, and doesn't rule out a panic.

A bag "had time to fly here" if three quarters of the passenger's longest flight on the way had passed since check-in. Rules 5 and 7 go by that estimate, which asks nothing if the flights never call here.

**Proved, for every route:**
- (1, 2, 7) A release is only saved for a held bag and an open report that its transaction has locked, and only if the bag was found after check-in, had time to fly here, and has no readable digit that differs. Only a bag that fails one of those is refused as impossible.
- (3, 4, 8, 15) Only a handler's or a supervisor's request can query the bags, and only an agent's or a supervisor's the reports. Only a supervisor's can reach releases, rejections or the glossary, or work out a score or a question. Apart from requests, only startup reaches the glossary. Only an agent's can write to a report, other than to mark it as matched, so no route can copy a bag's contents into one. This trusts sign-in to find the caller's role. That a reply gives nothing away by other means is only tested.

**Proved, for every shelf and glossary.** A "word" here is one that's left once an item has been read and the glossary applied.
- (1, 2, 7) The lists of matches, and the queue, offer only pairs that pass those three checks and haven't been rejected.
- (12) In each of those lists, whole tags come before all other matches.
- (5) A report's or a bag's list has every such pair, unless it has ten that rank at least as high, by whole tag and then by total. If the reports are loaded in order, a page of the queue skips no report that has a strong match.
- (18) Each bag in a report's list, or in the queue, has a rival just when another report that it could go to fits it about as well or better. The rival that's shown is such a report, with its own total.
- (20) If a digit that the report lacks differs between its best bag and a close one that's listed, or is readable on only one, there's a question, and it isn't for a photo.
- (5) Looks and contents never rule a pair out. A bag that's found after its owner's flight has landed here, with no digit misread, passes all three checks.
- Each total in those lists follows the table above, given each word's weight and the points for color and shape. Each word belongs to the first item that has it, and rarity counts each held bag once for each of its words.
- (6) A rarer word never weighs less than a commoner one, unless only the rarer is an everyday word. An item earns for its heaviest shared word, however many words it has.
- (6) So a bag with a report's rarer item never scores less than a bag with its commoner item instead, if the rest of it fits as well. But it can be up to 6 points behind if the commoner item has a still rarer word that neither bag has (see "Dyson" in Limits).
- (11) A bag that shares a word with a report gets at least half of that word's weight for contents, and never 0.
- (9) Swapping one count for another, as in "2 shirts" and "twelve shirts", changes no total, provided that the rest of the item splits into the same words. Adding or removing a count isn't covered, and can change a total: the 12 is a count in "12-string guitar", but has weight in "two 12-string guitars".
- (10) On a shelf of under 100 bags, an everyday word weighs at most 2. There, a bag that shares any other word ranks above a bag that shares only one everyday word, if its color, shape and tag earn as much. Their totals can tie. No entry turns a built-in everyday word into one that isn't.
- Provided that no two entries have a term that reads the same:
  - The glossary drops, replaces and adds an item's words just as "The glossary" says. With no entries, it changes none.
  - (13) A bag earns points for contents if it and the report each have an item with a term of one entry that isn't ignored.
  - (14) A bag that has points for contents still has some after an entry is added that isn't ignored. This assumes that nobody can type the hidden word that stands for an entry, which is only tested.
- (16) A search fits a bag or report just when one of its items has all the words that the search requires. With no entries, that's all of the search's words. A search for an item just as it was typed always fits, unless it's refused. That the lists then show the rows that fit is only tested.
- A whole tag that agrees is always strong. Color and shape alone are never strong.

**Checked by the database,** on every write:
- (3) A bag has at most one release and a report at most one bag. A release is by a supervisor, and is never changed or deleted. Nor is its bag or report.
- (1, 2, 7) A new release's bag was found after check-in, had time to fly here, and has no readable digit that differs. The flight's time is only checked if the release names the airport, which this build's do and older builds' don't.
- No two entries have saved the same reading of a term, and there are at most 2,000 entries. That the routes save each term's reading is only tested.

**Only tested:**
- Saving and loading the right rows (against a plain model), sign-in, and that the routes accept a valid release.
- That the routes send the lists that were proved. That a reply keeps the proved order, beyond having whole tags first, and marks the right matches strong. That the queue has only reports with a strong match, that it shows their strong bags, and that its pages come to an end.
- Splitting items into words, including plurals, and (19) that a group's letters read alike. That the shades are on the everyday list, the weights' exact values, where a match becomes strong between 50 and 80, which colors and shapes are alike and their points, and whether flights call here.
- Which entries are refused, that each entry's word is its own, and the unmatched words (against a plain model). Which saved terms a new build takes out, even if it crashes or several copies start at once.
- When there are entries, which words a search requires, and so whether it's refused for having none (against a plain model). (17) That a search shows only rows of its list, and that its pages give each once and skip none, even if a bag leaves meanwhile.
- Which question is asked and its clues (against a plain model), that a rival is the best of those that fit, and that a report's rival is its best bag's. That a whole tag is never close to a match without one, that a count never changes a question, and that part of a longer term is never a clue.
- Who may call each route, and that a token stops working once it's replaced or revoked. That nothing an agent is sent depends on the bags, apart from a report being matched, and that nothing a handler or an admin is sent depends on how well a report fits. (15) That nothing any of the three is sent depends on the glossary. How long a reply takes isn't compared.
- Releases that race with each other, with corrections and with rejections, or that meet crashes and lost replies. Entries that race for a term, or for the last place.

Each request for matches reads the whole backlog. With 10,000 bags and 5,000 reports, one report's matches take about 0.2 s, and a page of `/matches` up to 1 s. At five times that size they take five times as long. With 50 items in each bag and report, they take about 0.8 s and up to 2 s, which is for a page of 1,000 bags that each need a rival found. Those times are about the same with a glossary of 1,000 entries of five terms. The largest glossary adds about half a second, to those and to startup. `/unmatched-words` takes about as long as one report's matches, and a page of a search no longer. On the made-up bags in test/busy_airport.py, 96 in 100 owners' bags are strong and ranked first, and 3 in 100 reports whose bags aren't there get a wrong strong match. Far more do if the reports are long. The points haven't been tuned on real bags.
