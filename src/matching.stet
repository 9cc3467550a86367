// Ranks the bags on the shelf against the open reports, in either direction.
part fairness

import sql { Row }
import ./contents
import ./glossary { Glossary }
import ./luggage { Bag, Candidate, Report }
import ./overlaps { BagIndex, ReportIndex }
import ./scoring { Bar, Overlap, Score }
import ./tags
import ./weighing { Rarity }

pub data Match {
  report_at: Size,
  bag_at: Size,
  candidate: Candidate,
  overlap: Overlap,
  score: Score,
  is_strong: Bool,
}

// Contents points have no limit, so no number of points could keep a whole tag first. And an item
// earns only for its heaviest word, so the weight of all the shared words settles a tie.
fn Match.rank(self) -> (Bool, Int, Size) {
  (@score.has_whole_tag(), @score.total(), @overlap.shared)
}

// A supervisor has decided that this bag isn't the one in this report.
pub data Rejection { report_id: Int, bag_id: Int }
pub Rejection is Row

// Every held bag and open report, at one moment. Bags and reports are named by their positions.
pub type Pool {
  pub readonly bags: List<Bag>,
  pub readonly reports: List<Report>,
  pub readonly glossary: Glossary,
  pub readonly rarity: Rarity,
  pub readonly bar: Bar,
  bag_index: BagIndex,
  report_index: ReportIndex,
  rejections: Set<Rejection>,
}
  claim @bar == scoring.bar_for(@bags.size)
  claim identical(@rarity.also_everyday, @glossary.everyday)

  // Rarity is counted from each bag once, and the indexes have the words of the right descriptions.
  claim @rarity.shelf.size == @bags.size and identical(@bag_index.bags.added, @rarity.shelf)
  claim @report_index.added.size == @reports.size and @report_index.is_weighed_by(@rarity)
  claim every at, bag in @bags {
    identical(@rarity.shelf[at], @glossary.words_of_all(bag.description.contents))
  }
  claim every at, report in @reports {
    identical(@report_index.added[at], @glossary.words_by_item(report.description.contents))
  }

// The words of a report, by item.
spec fn Pool.reported(self, report_at: Int) -> [Set<Text>] {
  require 0 <= report_at < @reports.size

  @report_index.added[report_at]
}

// The weight of the words that a report and a bag share.
pub spec fn Pool.shared(self, report_at: Int, bag_at: Int) -> Int {
  require 0 <= report_at < @reports.size, 0 <= bag_at < @bags.size

  @rarity.shared(@reported(report_at), @rarity.shelf[bag_at])
}

// A pair's total, by README.md's table.
pub spec fn Pool.total(self, report_at: Int, bag_at: Int) -> Int {
  require 0 <= report_at < @reports.size, 0 <= bag_at < @bags.size

  (items, bag) = (@reported(report_at), @rarity.shelf[bag_at])
  scoring.outside_points(@reports[report_at], @bags[bag_at])
    + scoring.contents_points(@rarity.earned(items, bag), @rarity.missing(items, bag))
}

pub spec fn Pool.has_whole_tag(self, report_at: Int, bag_at: Int) -> Bool {
  require 0 <= report_at < @reports.size, 0 <= bag_at < @bags.size

  tags.is_whole_match(@reports[report_at].description.tag, @bags[bag_at].description.tag)
}

// The match is of a pair in this pool, and has that pair's score.
pub spec fn Pool.scores(self, found: Match) -> Bool {
  found.report_at < @reports.size
    and found.bag_at < @bags.size
    and found.candidate.report == @reports[found.report_at]
    and found.candidate.bag == @bags[found.bag_at]
    and found.overlap.shared == @shared(found.report_at, found.bag_at)
    and found.score.exact_total() == @total(found.report_at, found.bag_at)
    and found.score.has_whole_tag() == @has_whole_tag(found.report_at, found.bag_at)
    and found.is_strong == (found.score.exact_total() >= @bar)
    and (found.is_strong or not found.score.has_whole_tag())
}

pub spec fn Pool.has_rejection(self, pair: Rejection) -> Bool { @rejections.has(pair) }

// The bag could be the report's, and no supervisor has said that it isn't.
pub spec fn Pool.allows(self, report_at: Int, bag_at: Int) -> Bool {
  require 0 <= report_at < @reports.size, 0 <= bag_at < @bags.size

  luggage.is_possible(@reports[report_at], @bags[bag_at]) and not @has_rejection(Rejection {
    report_id: @reports[report_at].id,
    bag_id: @bags[bag_at].id,
  })
}

// What decides a pair's place in a list.
pub spec data Standing { has_whole_tag: Bool, total: Int, shared: Int, report_at: Int, bag_at: Int }

pub spec fn Pool.standing(self, report_at: Int, bag_at: Int) -> Standing {
  require 0 <= report_at < @reports.size, 0 <= bag_at < @bags.size

  Standing {
    has_whole_tag: @has_whole_tag(report_at, bag_at),
    total: @total(report_at, bag_at),
    shared: @shared(report_at, bag_at),
    report_at,
    bag_at,
  }
}

pub spec fn Match.standing(self) -> Standing {
  Standing {
    has_whole_tag: @score.has_whole_tag(),
    total: @score.exact_total(),
    shared: @overlap.shared,
    report_at: @report_at,
    bag_at: @bag_at,
  }
}

// Whole tags come first. Then it's by total, by shared weight, and the older first. In one list,
// only one of the two positions varies.
pub spec fn is_ahead(a: Standing, b: Standing) -> Bool {
  if a.has_whole_tag != b.has_whole_tag { return a.has_whole_tag }
  if a.total != b.total { return a.total > b.total }
  if a.shared != b.shared { return a.shared > b.shared }
  a.report_at + a.bag_at < b.report_at + b.bag_at
}

pub spec fn is_in_order(best: [Match]) -> Bool {
  every later in 0..best.size {
    every earlier in 0..later { is_ahead(best[earlier].standing(), best[later].standing()) }
  }
}

// The pair is in the list, unless that's full of pairs that are ahead of it.
pub spec fn accounts_for(best: [Match], most: Int, pair: Standing) -> Bool {
  (any found in best { found.standing() == pair })
    or (best.size == most and every found in best { is_ahead(found.standing(), pair) })
}

pub fn Pool.new(
  take bags: List<Bag>,
  take reports: List<Report>,
  rejections: [Rejection],
  take glossary: Glossary = Glossary(),
) -> Pool {
  claim result.bags == old bags and result.reports == old reports
  claim identical(result.glossary, old glossary)
  claim every pair: Rejection { result.has_rejection(pair) == rejections.has(pair) }

  var rarity = Rarity(glossary.everyday), bag_index = BagIndex()
  for bag in bags {
    words = glossary.words_of_all(bag.description.contents)
    rarity.count_bag(words)
    bag_index.add(words)
  }

  var report_index = ReportIndex()
  for report in reports {
    report_index.add(glossary.words_by_item(report.description.contents), rarity)
  }

  bar = scoring.bar_for(bags.size)
  Pool {
    bags,
    reports,
    glossary,
    rarity,
    bar,
    bag_index,
    report_index,
    rejections: Set.of(rejections),
  }
}

// Returns the best `most` bags for a report, in the order of `is_ahead`.
pub fn Pool.bags_for(self, report_at: Size, most: Size) -> List<Match> {
  claim result.size <= most and is_in_order(result)
  claim every found in result {
    found.report_at == report_at and @scores(found) and @allows(report_at, found.bag_at)
  }

  claim every bag_at in 0..@bags.size {
    if @allows(report_at, bag_at) { accounts_for(result, most, @standing(report_at, bag_at)) }
  }

  items = @glossary.words_by_item(@reports[report_at].description.contents)
  overlaps = @bag_index.overlaps(items, @rarity)
  var best = List<Match>()
  for bag_at in 0..@bags.size {
    invariant every found in best {
      found.report_at == report_at
        and found.bag_at < bag_at
        and @scores(found)
        and @allows(report_at, found.bag_at)
    }

    // No bag so far has been passed over, except for `most` that are ahead of it.
    invariant every done in 0..bag_at {
      if @allows(report_at, done) { accounts_for(best, most, @standing(report_at, done)) }
    }

    if @compare(report_at, bag_at, overlaps[bag_at]) is some(found) {
      @keep_if_among_best(edit best, found, most)
    }
  }

  best
}

// Returns the best `most` reports for a bag, with the same scores that `bags_for` gives.
pub fn Pool.reports_for(self, bag_at: Size, most: Size) -> List<Match> {
  claim result.size <= most and is_in_order(result)
  claim every found in result {
    found.bag_at == bag_at and @scores(found) and @allows(found.report_at, bag_at)
  }

  claim every report_at in 0..@reports.size {
    if @allows(report_at, bag_at) { accounts_for(result, most, @standing(report_at, bag_at)) }
  }

  words = @glossary.words_of_all(@bags[bag_at].description.contents)
  shares = @report_index.shares(words, @rarity)
  outside = scoring.best_outside(@bags[bag_at])
  var best = List<Match>()
  for report_at in 0..@reports.size {
    invariant best.size <= most and is_in_order(best)
    invariant every found in best {
      found.bag_at == bag_at
        and found.report_at < report_at
        and @scores(found)
        and @allows(found.report_at, bag_at)
    }

    // No report so far has been passed over, except for `most` that are ahead of it.
    invariant every done in 0..report_at {
      if @allows(done, bag_at) { accounts_for(best, most, @standing(done, bag_at)) }
    }

    // A page of the queue asks this of up to 1,000 bags, so only a report that might be among the
    // best has its looks and tag compared.
    overlap = @report_index.overlap(report_at, shares, words, @rarity)
    best_rank = (outside.has_whole_tag(), outside.total() + overlap.points(), overlap.shared)
    if best.size == most and best.last() is some(last) and last.rank() >= best_rank {
      spec pair = @standing(report_at, bag_at)
      prove is_ahead(last.standing(), pair)
      prove accounts_for(best, most, pair)
      continue
    }

    if @compare(report_at, bag_at, overlap) is some(found) {
      @keep_if_among_best(edit best, found, most)
    }
  }

  best
}

fn Pool.compare(self, report_at: Size, bag_at: Size, overlap: Overlap) -> Match? {
  proved require report_at < @reports.size
    and bag_at < @bags.size
    and overlap.is_between(@reported(report_at), @rarity.shelf[bag_at], @rarity)
  claim (result is not none) == luggage.is_possible(@reports[report_at], @bags[bag_at])
  claim if result is some(found) {
    found.report_at == report_at and found.bag_at == bag_at and @scores(found)
  }

  candidate = luggage.candidate(@reports[report_at], @bags[bag_at]) catch _ { return none }
  score = scoring.score(candidate, overlap)
  Match { report_at, bag_at, candidate, overlap, score, is_strong: score.is_strong(@bar) }
}

// Rejections are looked up last, since few matches get that far.
fn Pool.keep_if_among_best(self, edit best: List<Match>, take found: Match, most: Size) {
  proved require best.size <= most and is_in_order(best)
  proved require every each in best {
    each.report_at + each.bag_at < found.report_at + found.bag_at
  }

  spec is_rejected = @rejections.has(Rejection {
    report_id: (old found).candidate.report.id,
    bag_id: (old found).candidate.bag.id,
  })

  claim best.size <= most and is_in_order(best)
  claim every each in best {
    (old best).has(each) or (each == old found and not is_rejected)
  }

  claim is_rejected or accounts_for(best, most, (old found).standing())
  claim every pair: Standing {
    if accounts_for(old best, most, pair) { accounts_for(best, most, pair) }
  }

  place = best.partition_point(other => other.rank() >= found.rank())
  pair = Rejection { report_id: found.candidate.report.id, bag_id: found.candidate.bag.id }
  if place >= most or @rejections.has(pair) { return }

  // The list stays in order, since the new match goes between these two.
  spec standing = found.standing()
  prove place == 0 or is_ahead(best[place - 1].standing(), standing)
  prove place == best.size or is_ahead(standing, best[place].standing())
  best.insert(place, found)
  best.truncate(most)
}
