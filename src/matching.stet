// Ranks the bags on the shelf against the open reports, in either direction.
import sql { Row }
import ./contents { Rarity }
import ./luggage { Bag, Candidate, Report }
import ./scoring { Bar, Overlap, Score }
import ./word_index { WordIndex }

pub data Match {
  report_at: Size,
  bag_at: Size,
  candidate: Candidate,
  overlap: Overlap,
  score: Score,
  is_strong: Bool,
}

// Contents points stop at 0, so a shared violin can be worth no more than a shared shade. Shared
// weight settles such a tie, or older bags with nothing to say for them would come first.
fn Match.rank(self) -> (Int, Size) { (@score.total(), @overlap.shared) }

// A supervisor has decided that this bag isn't the one in this report.
pub data Rejection { report_id: Int, bag_id: Int }
pub Rejection is Row

// Every held bag and open report, at one moment. Bags and reports are named by their positions.
pub type Pool {
  pub readonly bags: List<Bag>,
  pub readonly reports: List<Report>,
  pub readonly rarity: Rarity,
  bar: Bar,
  bag_words: WordIndex,
  report_words: WordIndex,
  report_weights: List<Size>,  // The weight of all of each report's words.
  rejections: Set<Rejection>,
}
  // Rarity is counted from each bag once, and the indexes have the words of the right descriptions.
  claim @rarity.shelf.size == @bags.size and identical(@bag_words.added, @rarity.shelf)
  claim @report_words.added.size == @reports.size and @report_weights.size == @reports.size
  claim every at, bag in @bags {
    identical(@rarity.shelf[at], contents.words_of_all(bag.description.contents))
  }
  claim every at, report in @reports {
    identical(@report_words.added[at], contents.words_of_all(report.description.contents))
      and @report_weights[at] == @rarity.total_weight(@report_words.added[at])
  }

// The weight of the words that a report and a bag share.
pub spec fn Pool.shared(self, report_at: Int, bag_at: Int) -> Int {
  require 0 <= report_at < @reports.size, 0 <= bag_at < @bags.size

  @rarity.shared_weight(@report_words.added[report_at], @rarity.shelf[bag_at])
}

// A pair's total, by README.md's table.
pub spec fn Pool.total(self, report_at: Int, bag_at: Int) -> Int {
  require 0 <= report_at < @reports.size, 0 <= bag_at < @bags.size

  shared = @shared(report_at, bag_at)
  missing = @rarity.total_weight(@report_words.added[report_at]) - shared
  scoring.outside_points(@reports[report_at], @bags[bag_at])
    + scoring.contents_points(shared, missing)
}

// The match is of a pair in this pool, and has that pair's score.
pub spec fn Pool.scores(self, found: Match) -> Bool {
  found.report_at < @reports.size
    and found.bag_at < @bags.size
    and found.candidate.report == @reports[found.report_at]
    and found.candidate.bag == @bags[found.bag_at]
    and found.overlap.shared == @shared(found.report_at, found.bag_at)
    and found.score.total() == @total(found.report_at, found.bag_at)
}

pub fn Pool.new(take bags: List<Bag>, take reports: List<Report>, rejections: [Rejection]) -> Pool {
  claim result.bags == old bags and result.reports == old reports

  var rarity = Rarity(), bag_words = WordIndex()
  for bag in bags {
    words = contents.words_of_all(bag.description.contents)
    rarity.count_bag(words)
    bag_words.add(words)
  }

  var report_words = WordIndex(), report_weights = List<Size>()
  for report in reports {
    words = contents.words_of_all(report.description.contents)
    report_weights.push(words.keys().sum(word => Int(rarity.weight(word))))
    report_words.add(words)
  }

  bar = scoring.bar_for(bags.size)
  Pool {
    bags,
    reports,
    rarity,
    bar,
    bag_words,
    report_words,
    report_weights,
    rejections: Set.of(rejections),
  }
}

// Returns the best `most` bags for a report, best first. Ties keep the pool's order.
pub fn Pool.bags_for(self, report_at: Size, most: Size) -> List<Match> {
  claim every found in result { found.report_at == report_at and @scores(found) }

  words = contents.words_of_all(@reports[report_at].description.contents)
  shared = @bag_words.shared_weights(words, @rarity)
  var best = List<Match>()
  for bag_at in 0..@bags.size {
    if @compare(report_at, bag_at, shared[bag_at]) is some(found) {
      @keep_if_among_best(edit best, found, most)
    }
  }

  best
}

// Returns the best `most` reports for a bag, with the same scores that `bags_for` gives.
pub fn Pool.reports_for(self, bag_at: Size, most: Size) -> List<Match> {
  claim every found in result { found.bag_at == bag_at and @scores(found) }

  words = contents.words_of_all(@bags[bag_at].description.contents)
  shared = @report_words.shared_weights(words, @rarity)
  var best = List<Match>()
  for report_at in 0..@reports.size {
    proof contents.sharing_is_mutual(@rarity, words, @report_words.added[report_at])
    if @compare(report_at, bag_at, shared[report_at]) is some(found) {
      @keep_if_among_best(edit best, found, most)
    }
  }

  best
}

fn Pool.compare(self, report_at: Size, bag_at: Size, shared: Size) -> Match? {
  proved require report_at < @reports.size
    and bag_at < @bags.size
    and shared == @shared(report_at, bag_at)
  claim (result is not none) == luggage.is_possible(@reports[report_at], @bags[bag_at])
  claim if result is some(found) {
    found.report_at == report_at and found.bag_at == bag_at and @scores(found)
  }

  candidate = luggage.candidate(@reports[report_at], @bags[bag_at]) catch _ { return none }
  overlap = Overlap { shared, missing: @report_weights[report_at] - shared }
  score = scoring.score(candidate, overlap)
  Match { report_at, bag_at, candidate, overlap, score, is_strong: score.is_strong(@bar) }
}

// Rejections are looked up last, since few matches get that far.
fn Pool.keep_if_among_best(self, edit best: List<Match>, take found: Match, most: Size) {
  place = best.partition_point(other => other.rank() >= found.rank())
  pair = Rejection { report_id: found.candidate.report.id, bag_id: found.candidate.bag.id }
  if place >= most or @rejections.has(pair) { return }
  best.insert(place, found)
  best.truncate(most)
}
