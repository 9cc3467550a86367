// Rules 6, 9 to 11, 13 and 14, of whole pools. Nothing calls these. `Pool.total` and
// `Pool.standing` are what the rankings are proved to go by.
part of matching

spec fn Pool.both_have(self, report_at: Int, bag_at: Int, word: Text) -> Bool {
  require 0 <= report_at < @reports.size, 0 <= bag_at < @bags.size

  @rarity.shelf[bag_at].has(word) and any item in @reported(report_at) { item.has(word) }
}

spec fn Pool.looks_as_good(self, report_at: Int, bag_at: Int, other_at: Int) -> Bool {
  require 0 <= report_at < @reports.size, 0 <= bag_at < @bags.size, 0 <= other_at < @bags.size

  scoring.outside_points(@reports[report_at], @bags[bag_at])
    >= scoring.outside_points(@reports[report_at], @bags[other_at])
}

// Rule 6: one bag has a word of an unusual item, and another has words of a common item instead,
// none of them rarer. The unusual item earns at least as much, however many words either has.
pub proof fn unusual_never_counts_for_less(
  pool: Pool,
  report_at: Size,
  own_at: Size,
  other_at: Size,
  unusual_at: Size,
  common_at: Size,
  word: Text,
) {
  require report_at < pool.reports.size, own_at < pool.bags.size, other_at < pool.bags.size
  require pool.looks_as_good(report_at, own_at, other_at)

  spec items = pool.reported(report_at)
  spec own = pool.rarity.shelf[own_at]
  spec other = pool.rarity.shelf[other_at]

  require unusual_at < items.size, common_at < items.size, unusual_at != common_at
  require items[unusual_at].has(word), own.has(word), not items[unusual_at].has_any(other)
  require every each in items[common_at] {
    if other.has(each) { pool.rarity.is_as_unusual(word, each) }
  }

  require every at, item in items {
    at == common_at or every each in item {
      if other.has(each) { own.has(each) }
    }
  }

  claim pool.rarity.heaviest_shared(items[unusual_at], own)
    >= pool.rarity.heaviest_shared(items[common_at], other)

  // Its bag scores at least as much too, unless the common item has a rarer word that the other bag
  // lacks. A missing item weighs what its heaviest word does, and so can cost up to 6 points.
  claim if every each in items[common_at] { pool.rarity.is_as_unusual(word, each) } {
    pool.total(report_at, own_at) >= pool.total(report_at, other_at)
  }

  claim pool.total(report_at, own_at) >= pool.total(report_at, other_at) - 6

  spec unusual = items[unusual_at]
  spec common = items[common_at]
  weighing.unusual_item_never_weighs_less(pool.rarity, word, unusual, own, common, other)
  if every each in common { pool.rarity.is_as_unusual(word, each) } {
    weighing.unusual_item_never_weighs_less(pool.rarity, word, unusual, unusual, common, common)
  }

  weighing.swap_items(pool.rarity, items, own, other, unusual_at, common_at)
}

// Rule 10: on a shelf of under 100, a bag that shares a word that isn't everyday is listed ahead of
// one that shares only a shade, or any one everyday word. That's so whichever was logged first, and
// whatever else the report has. Counts aren't words.
pub proof fn shade_never_beats_unusual(
  pool: Pool,
  report_at: Size,
  own_at: Size,
  other_at: Size,
  unusual: Text,
  shade: Text,
) {
  require report_at < pool.reports.size, own_at < pool.bags.size, other_at < pool.bags.size
  require pool.bags.size < 100, pool.looks_as_good(report_at, own_at, other_at)
  require pool.both_have(report_at, own_at, unusual), not pool.rarity.is_everyday_word(unusual)
  require pool.rarity.is_everyday_word(shade)
  require every word: Text {
    if pool.both_have(report_at, other_at, word) { word == shade }
  }

  claim pool.total(report_at, own_at) >= pool.total(report_at, other_at)
  claim is_ahead(pool.standing(report_at, own_at), pool.standing(report_at, other_at))

  weighing.everyday_word_is_lightest(pool.rarity, shade, unusual)
  spec items = pool.reported(report_at)
  weighing.one_word_earns(pool.rarity, items, pool.rarity.shelf[own_at], unusual)
  weighing.only_word_is_all(pool.rarity, items, pool.rarity.shelf[other_at], shade)
  weighing.earned_is_shared(pool.rarity, items, pool.rarity.shelf[other_at])
  scoring.whole_tag_outweighs_looks(pool.reports[report_at], pool.bags[other_at], pool.bags[own_at])
}

// Rule 11: a bag that shares a word with a report earns at least half of its weight, and never
// nothing, whatever else either of them lists.
pub proof fn shared_word_always_earns(pool: Pool, report_at: Size, bag_at: Size, word: Text) {
  require report_at < pool.reports.size, bag_at < pool.bags.size
  require pool.both_have(report_at, bag_at, word)

  spec points = pool.total(report_at, bag_at)
    - scoring.outside_points(pool.reports[report_at], pool.bags[bag_at])
  claim points > 0 and points * 2 >= pool.rarity.weight(word)

  weighing.one_word_earns(pool.rarity, pool.reported(report_at), pool.rarity.shelf[bag_at], word)
}

spec fn Pool.has_contents_points(self, report_at: Int, bag_at: Int) -> Bool {
  0 <= report_at < @reports.size
    and 0 <= bag_at < @bags.size
    and @total(report_at, bag_at) > scoring.outside_points(@reports[report_at], @bags[bag_at])
}

spec fn Pool.can_read(self, report_at: Int, bag_at: Int) -> Bool {
  0 <= report_at < @reports.size
    and 0 <= bag_at < @bags.size
    and @glossary.can_read(@reports[report_at].description.contents)
    and @glossary.can_read(@bags[bag_at].description.contents)
}

// Rule 13: a bag earns points if it and a report each have a term of an entry that isn't ignored.
pub proof fn two_terms_earn_points(
  pool: Pool,
  report_at: Size,
  bag_at: Size,
  entry: glossary.Reading,
  told: contents.Item,
  logged: contents.Item,
) {
  require pool.can_read(report_at, bag_at)
  require pool.reports[report_at].description.contents.has(told)
  require pool.bags[bag_at].description.contents.has(logged)
  require glossary.have_no_term_twice(pool.glossary.entries)
  require pool.glossary.entries.has(entry), entry.kind != :ignored
  require entry.is_found_in(contents.words_of(told)), entry.is_found_in(contents.words_of(logged))
  claim pool.has_contents_points(report_at, bag_at)

  glossary.words_follow_entries(pool.glossary, told, entry.word)
  glossary.words_follow_entries(pool.glossary, logged, entry.word)
  shared_word_always_earns(pool, report_at, bag_at, entry.word)
}

// Rule 14: a bag that has points for contents still has some once an entry is added.
pub proof fn added_entry_keeps_points(
  before: Pool,
  after: Pool,
  report_at: Size,
  bag_at: Size,
  added: glossary.Reading,
) {
  require after.bags == before.bags, after.reports == before.reports
  require after.glossary.entries == before.glossary.entries + [added]
  require added.can_join(before.glossary.entries)
  require before.can_read(report_at, bag_at), after.can_read(report_at, bag_at)
  require before.has_contents_points(report_at, bag_at)
  claim after.has_contents_points(report_at, bag_at)

  spec items = before.reported(report_at)
  weighing.earned_is_shared(before.rarity, items, before.rarity.shelf[bag_at])
  weighing.only_shared_words_earn(before.rarity, items, before.rarity.shelf[bag_at])
  prove any word: Text { before.both_have(report_at, bag_at, word) }
  prove every word: Text {
    if before.both_have(report_at, bag_at, word) { after.has_contents_points(report_at, bag_at) }
  } by {
    if before.both_have(report_at, bag_at, word) {
      glossary.added_entry_loses_no_word(
        before.glossary,
        after.glossary,
        added,
        before.reports[report_at].description.contents,
        word,
      )
      glossary.added_entry_loses_no_word(
        before.glossary,
        after.glossary,
        added,
        before.bags[bag_at].description.contents,
        word,
      )
      shared_word_always_earns(after, report_at, bag_at, added.renames(word))
    }
  }
}

// Rule 9: a total depends on contents only by their words, which `counts_change_no_words` is about.
pub proof fn same_words_same_total(a: Pool, b: Pool, report_at: Size, bag_at: Size) {
  require report_at < a.reports.size, report_at < b.reports.size, bag_at < a.bags.size
  require a.reports[report_at].calls_here == b.reports[report_at].calls_here
  require identical(a.glossary, b.glossary)
  require reads_the_same(
    a.glossary,
    a.reports[report_at].description,
    b.reports[report_at].description,
  )
  require a.bags.size == b.bags.size
  require every at in 0..a.bags.size {
    reads_the_same(a.glossary, a.bags[at].description, b.bags[at].description)
  }

  claim a.total(report_at, bag_at) == b.total(report_at, bag_at)

  weighing.same_shelf_same_weights(
    a.rarity,
    b.rarity,
    a.reported(report_at),
    a.rarity.shelf[bag_at],
  )
}

spec fn reads_the_same(glossary: Glossary, a: luggage.Description, b: luggage.Description) -> Bool {
  (a.color, a.shape, a.tag) == (b.color, b.shape, b.tag)
    and identical(glossary.words_of_all(a.contents), glossary.words_of_all(b.contents))
    and identical(glossary.words_by_item(a.contents), glossary.words_by_item(b.contents))
}
