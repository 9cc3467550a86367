// What a supervisor is shown about a report or a bag: its best matches, and what to ask.
part reviews_proof

import json { Json }
import ./luggage { Bag, Description, Report }
import ./matching { Match, Pool, Standing }
import ./questions { Question, Vocabulary }
import ./scoring { Score }
import ./tags { Tag }

const most_shown = 10

fn vocabulary(pool: Pool) -> Vocabulary {
  Vocabulary { glossary: pool.glossary, rarity: pool.rarity }
}

// ## A report's bags

pub data ReportReview {
  report_id: Int,
  description: Description,
  bags: List<RankedBag>,
  question: Question?,
  rival: Rival?,  // The best bag's.
}

pub ReportReview is Json { writes_null = true }

pub data RankedBag {
  id: Int,
  total: Int,
  is_strong: Bool,
  points: Score,
  description: Description,
  rival: Rival?,
}

pub RankedBag is Json { writes_null = true }

// Another report that fits a bag about as well, or better.
pub data Rival { report_id: Int, total: Int, question: Question }

pub fn of_report(pool: Pool, report_at: Size) -> ReportReview {
  claim result.report_id == pool.reports[report_at].id
  claim offers_only_possible(pool, report_at, result.bags)
  claim shows_all_rivals(pool, report_at, result.bags)

  spec tag = pool.reports[report_at].description.tag
  claim has_whole_tags_first(result.lines(), tag)
  claim asks_for_no_needless_photo(tag, result.bags, result.question)
  claim every bag_at, bag in pool.bags {
    if pool.allows(report_at, bag_at) {
      is_shown_or_outranked(result.lines(), tag, bag.id, pool.standing(report_at, bag_at))
    }
  }

  review(pool, pool.reports[report_at], pool.bags_for(report_at, most_shown))
}

fn review(pool: Pool, report: Report, matches: [Match]) -> ReportReview {
  proved require matching.is_in_order(matches)
  proved require every each in matches { pool.scores(each) and each.candidate.report == report }
  claim result.report_id == report.id and result.bags.size == matches.size
  claim has_whole_tags_first(result.lines(), report.description.tag)
  claim asks_for_no_needless_photo(report.description.tag, result.bags, result.question)
  claim every at, shown in result.bags {
    shown.id == matches[at].candidate.bag.id
      and shown.description == matches[at].candidate.bag.description
      and shown.total == matches[at].score.exact_total()
  }

  claim every at, shown in result.bags {
    shows_rival(pool, matches[at].report_at, matches[at].bag_at, shown.rival)
  }

  var bags = List<RankedBag>()
  for done, each in matches {
    invariant bags.size == done
      and every at, shown in bags { shown.description == matches[at].candidate.bag.description }

    bags.push(ranked_bag(each, find_rival(pool, each)))
  }

  ReportReview {
    report_id: report.id,
    description: report.description,
    rival: bags.first()?.rival,
    bags,
    question: question_about_bags(pool, report, matches),
  }
}

fn ranked_bag(found: Match, take rival: Rival?) -> RankedBag {
  RankedBag {
    id: found.candidate.bag.id,
    total: found.score.total(),
    is_strong: found.is_strong,
    points: found.score,
    description: found.candidate.bag.description,
    rival,
  }
}

// A bag can be by far the best for one report, and still belong to someone else.
fn find_rival(pool: Pool, own: Match) -> Rival? {
  proved require pool.scores(own)
  claim shows_rival(pool, own.report_at, own.bag_at, result)

  best_two = pool.reports_for(own.bag_at, 2)
  prove every each in best_two { each.standing() == pool.standing(each.report_at, own.bag_at) }
  prove best_two.size < 2 or best_two[0].report_at != best_two[1].report_at
  other = try best_two.first_where(each => each.report_at != own.report_at)
  prove every at in 0..pool.reports.size {
    if at != own.report_at and at != other.report_at and pool.allows(at, own.bag_at) {
      matching.is_ahead(other.standing(), pool.standing(at, own.bag_at))
    }
  }

  if not own.score.is_rivaled_by(other.score) { return none }
  Rival {
    report_id: other.candidate.report.id,
    total: other.score.total(),
    question: questions.between_reports(
      own.candidate.bag,
      own.candidate.report,
      other.candidate.report,
      vocabulary(pool),
    ),
  }
}

// Tries the best bag against each that's close to it, until the question isn't for a photo.
fn question_about_bags(pool: Pool, report: Report, matches: [Match]) -> Question? {
  claim every at in 1..matches.size {
    (best, other) = (matches[0].candidate.bag, matches[at].candidate.bag)
    if matches[0].score.is_rivaled_by(matches[at].score)
        and tags.receipt_would_tell(
          report.description.tag, best.description.tag, other.description.tag,
        ) {
      result is some(question) and question.about != :photo
    }
  }

  best = try matches.first()
  var photo: Question? = none
  for at in 1..matches.size {
    if not best.score.is_rivaled_by(matches[at].score) { continue }
    asked = questions.between_bags(
      report,
      best.candidate.bag,
      matches[at].candidate.bag,
      vocabulary(pool),
    )

    if asked.about != :photo { return asked }
    photo = asked
  }

  photo
}

// ## A bag's reports

pub data BagReview {
  bag_id: Int,
  description: Description,
  reports: List<RankedReport>,
  question: Question?,
}

pub BagReview is Json { writes_null = true }

pub data RankedReport {
  id: Int,
  total: Int,
  is_strong: Bool,
  points: Score,
  description: Description,
}

pub fn of_bag(pool: Pool, bag_at: Size) -> BagReview {
  claim result.bag_id == pool.bags[bag_at].id

  spec tag = pool.bags[bag_at].description.tag
  claim has_whole_tags_first(result.lines(), tag)
  claim every each in result.reports {
    any report_at, report in pool.reports {
      (each.id, each.description) == (report.id, report.description)
        and pool.allows(report_at, bag_at)
        and each.total == pool.total(report_at, bag_at)
    }
  }

  claim every report_at, report in pool.reports {
    if pool.allows(report_at, bag_at) {
      is_shown_or_outranked(result.lines(), tag, report.id, pool.standing(report_at, bag_at))
    }
  }

  bag = pool.bags[bag_at]
  matches = pool.reports_for(bag_at, most_shown)
  BagReview {
    bag_id: bag.id,
    description: bag.description,
    reports: matches.map(each => ranked_report(each)),
    question: question_about_reports(pool, bag, matches),
  }
}

fn ranked_report(found: Match) -> RankedReport {
  RankedReport {
    id: found.candidate.report.id,
    total: found.score.total(),
    is_strong: found.is_strong,
    points: found.score,
    description: found.candidate.report.description,
  }
}

// Only the first two reports are compared, and only if they're close.
fn question_about_reports(pool: Pool, bag: Bag, matches: [Match]) -> Question? {
  [best, next, ..] = matches else return none
  if not best.score.is_rivaled_by(next.score) { return none }
  questions.between_reports(bag, best.candidate.report, next.candidate.report, vocabulary(pool))
}

// ## The queue

// One page of the reports that have a strong match. `next` is the `after` for the following page.
pub data Queue { items: List<ReportReview>, next: Int? }
pub Queue is Json { writes_null = true }

// Goes through the reports whose ids are above `after`, until it has found `limit` with a strong
// match or has tried `most_tried`. Each is tried against the whole shelf, so without that second
// limit a backlog that matches nothing could outlast any request.
pub fn queue(pool: Pool, after: Int, limit: Int, most_tried: Int) -> Queue {
  require limit >= 1, most_tried >= 1
  claim every item in result.items { is_sound(pool, item) }

  // A page skips no report that has a strong match.
  claim if is_in_id_order(pool.reports) {
    every at, report in pool.reports {
      if after < report.id <= (result.next else report.id) and has_strong_match(pool, at) {
        any item in result.items { item.report_id == report.id }
      }
    }
  }

  start = pool.reports.partition_point(report => report.id <= after)
  var items = List<ReportReview>()
  for at in start..pool.reports.size {
    if items.size == limit or at - start == most_tried {
      return Queue { items, next: pool.reports[at - 1].id }
    }

    matches = pool.bags_for(at, most_shown)
    prove if has_strong_match(pool, at) { matches.size > 0 and matches[0].is_strong }
    best = matches.first() else continue
    if not best.is_strong { continue }

    // A close runner-up is shown even if it isn't strong, since the question is about it.
    shown = matches.filter(each => each.is_strong or best.score.is_rivaled_by(each.score))

    prove matching.is_in_order(shown)
    item = review(pool, pool.reports[at], shown)
    prove offers_only_possible(pool, at, item.bags)
    prove shows_all_rivals(pool, at, item.bags)
    items.push(item)
  }

  Queue { items, next: none }
}
