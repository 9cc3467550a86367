// Ranks the bags on the shelf against the open reports, in either direction.
import sql { Row }
import ./contents { Rarity }
import ./luggage { Bag, Candidate, Report }
import ./scoring { Bar, Overlap, Score }
import ./word_index { WordIndex }

pub data Match { candidate: Candidate, overlap: Overlap, score: Score, is_strong: Bool }

// Contents points stop at 0, so a shared violin can be worth no more than a shared shade. Shared
// weight settles such a tie, or older bags with nothing to say for them would come first.
fn Match.rank(self) -> (Int, Size) { (@score.total(), @overlap.shared) }

// A supervisor has decided that this bag isn't the one in this report.
pub data Rejection { report_id: Int, bag_id: Int }
pub Rejection is Row

// Every held bag and open report, at one moment. Bags and reports are named by their positions.
pub type Pool {
  pub readonly bags: List<Bag>,
  pub readonly reports: List<Report>,
  pub readonly rarity: Rarity,
  bar: Bar,
  bag_words: WordIndex,
  report_words: WordIndex,
  report_weights: List<Size>,  // The weight of all of each report's words.
  rejections: Set<Rejection>,
}

pub fn Pool.new(take bags: List<Bag>, take reports: List<Report>, rejections: [Rejection]) -> Pool {
  var rarity = Rarity(), bag_words = WordIndex()
  for bag in bags {
    words = contents.words_of_all(bag.description.contents)
    rarity.count_bag(words)
    bag_words.add(words)
  }

  var report_words = WordIndex(), report_weights = List<Size>()
  for report in reports {
    words = contents.words_of_all(report.description.contents)
    report_weights.push(words.keys().sum(word => Int(rarity.weight(word))))
    report_words.add(words)
  }

  bar = scoring.bar_for(bags.size)
  Pool {
    bags,
    reports,
    rarity,
    bar,
    bag_words,
    report_words,
    report_weights,
    rejections: Set.of(rejections),
  }
}

// Returns the best `most` bags for a report, best first. Ties keep the pool's order.
pub fn Pool.bags_for(self, report_at: Size, most: Size) -> List<Match> {
  words = contents.words_of_all(@reports[report_at].description.contents)
  shared = @bag_words.shared_weights(words, @rarity)
  var best = List<Match>()
  for bag_at in 0..@bags.size {
    if @compare(report_at, bag_at, shared[bag_at]) is some(found) {
      @keep_if_among_best(edit best, found, most)
    }
  }

  best
}

// Returns the best `most` reports for a bag, with the same scores that `bags_for` gives.
pub fn Pool.reports_for(self, bag_at: Size, most: Size) -> List<Match> {
  words = contents.words_of_all(@bags[bag_at].description.contents)
  shared = @report_words.shared_weights(words, @rarity)
  var best = List<Match>()
  for report_at in 0..@reports.size {
    if @compare(report_at, bag_at, shared[report_at]) is some(found) {
      @keep_if_among_best(edit best, found, most)
    }
  }

  best
}

fn Pool.compare(self, report_at: Size, bag_at: Size, shared: Size) -> Match? {
  candidate = luggage.candidate(@reports[report_at], @bags[bag_at]) catch _ { return none }
  overlap = Overlap { shared, missing: @report_weights[report_at] - shared }
  score = scoring.score(candidate, overlap)
  Match { candidate, overlap, score, is_strong: score.is_strong(@bar) }
}

// Rejections are looked up last, since few matches get that far.
fn Pool.keep_if_among_best(self, edit best: List<Match>, take found: Match, most: Size) {
  place = best.partition_point(other => other.rank() >= found.rank())
  pair = Rejection { report_id: found.candidate.report.id, bag_id: found.candidate.bag.id }
  if place >= most or @rejections.has(pair) { return }
  best.insert(place, found)
  best.truncate(most)
}
