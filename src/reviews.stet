// What a supervisor is shown about a report or a bag: its best matches, and what to ask.
import json { Json }
import ./luggage { Description, Report }
import ./matching { Match, Pool, Standing }
import ./questions { Question, Vocabulary }
import ./scoring { Score }
import ./tags { Tag }

const most_shown = 10

// A bag in a report's list, or a report in a bag's.
pub data Ranked {
  id: Int,
  total: Int,
  is_strong: Bool,
  points: Score,
  description: Description,
  rival: Rival??,  // A bag's is null if it has none, and a report's is left out.
}

fn ranked(id: Int, description: Description, found: Match, take rival: Rival?? = none) -> Ranked {
  Ranked {
    id,
    total: found.score.total(),
    is_strong: found.is_strong,
    points: found.score,
    description,
    rival,
  }
}

// Another report that fits a bag about as well, or better.
pub data Rival { report_id: Int, total: Int, question: Question }

pub data ReportReview {
  report_id: Int,
  description: Description,
  bags: List<Ranked>,
  question: Question?,
  rival: Rival?,
}

pub ReportReview is Json { writes_null = true }

// Each bag shown could be the report's, and is shown with its own description and total.
pub spec fn offers_only_possible(pool: Pool, report_at: Int, shown: [Ranked]) -> Bool {
  0 <= report_at < pool.reports.size and every each in shown {
    any bag_at, bag in pool.bags {
      (each.id, each.description) == (bag.id, bag.description)
        and pool.allows(report_at, bag_at)
        and each.total == pool.total(report_at, bag_at)
    }
  }
}

// Rule 5: this id is shown, unless ten others are that rank at least as high. One that has the
// whole of this tag outranks one that hasn't, and otherwise it's by their totals.
pub spec fn is_shown_or_outranked(shown: [Ranked], tag: Tag, id: Int, pair: Standing) -> Bool {
  (any each in shown { each.id == id })
    or (shown.size == 10 and every each in shown {
      if tags.is_whole_match(tag, each.description.tag) == pair.has_whole_tag {
        each.total >= pair.total
      } else {
        not pair.has_whole_tag
      }
    })
}

// Rule 12: nothing that has the whole of this tag is listed behind something that hasn't.
pub spec fn has_whole_tags_first(shown: [Ranked], tag: Tag) -> Bool {
  every later in 0..shown.size {
    every earlier in 0..later {
      tags.is_whole_match(tag, shown[earlier].description.tag)
        or not tags.is_whole_match(tag, shown[later].description.tag)
    }
  }
}

// The bag could be the other report's too, and fits that about as well or better.
pub spec fn is_rival(pool: Pool, report_at: Int, bag_at: Int, other_at: Int) -> Bool {
  require 0 <= report_at < pool.reports.size, 0 <= other_at < pool.reports.size
  require 0 <= bag_at < pool.bags.size

  (own, other) = (pool.standing(report_at, bag_at), pool.standing(other_at, bag_at))
  other_at != report_at
    and pool.allows(other_at, bag_at)
    and if own.has_whole_tag == other.has_whole_tag {
      other.total >= own.total - 10
    } else {
      other.has_whole_tag
    }
}

// A rival is shown just when there is one, with its own id and total.
pub spec fn shows_rival(pool: Pool, report_at: Int, bag_at: Int, shown: Rival?) -> Bool {
  opaque

  require 0 <= report_at < pool.reports.size, 0 <= bag_at < pool.bags.size

  if shown is some(found) {
    any at, other in pool.reports {
      is_rival(pool, report_at, bag_at, at)
        and found.report_id == other.id
        and found.total == pool.total(at, bag_at)
    }
  } else {
    every at in 0..pool.reports.size { not is_rival(pool, report_at, bag_at, at) }
  }
}

// Rule 18: that goes for every bag that's listed.
pub spec fn shows_all_rivals(pool: Pool, report_at: Int, shown: [Ranked]) -> Bool {
  0 <= report_at < pool.reports.size and every each in shown {
    each.rival is some(rival) and any bag_at, bag in pool.bags {
      each.id == bag.id and shows_rival(pool, report_at, bag_at, rival)
    }
  }
}

// Rule 20: if more of the passenger's digits could tell the best bag from a close one that's
// listed, there's a question, and it isn't for a photo.
pub spec fn asks_for_no_needless_photo(told: Tag, shown: [Ranked], asked: Question?) -> Bool {
  every at in 1..shown.size {
    (best, other) = (shown[0].description.tag, shown[at].description.tag)
    if tags.is_whole_match(told, best) == tags.is_whole_match(told, other)
        and shown[at].total >= shown[0].total - 10
        and tags.receipt_would_tell(told, best, other) {
      asked is some(question) and question.about != :photo
    }
  }
}

pub fn of_report(pool: Pool, report_at: Size) -> ReportReview {
  claim result.report_id == pool.reports[report_at].id
  claim offers_only_possible(pool, report_at, result.bags)
  claim shows_all_rivals(pool, report_at, result.bags)

  spec tag = pool.reports[report_at].description.tag
  claim has_whole_tags_first(result.bags, tag)
  claim asks_for_no_needless_photo(tag, result.bags, result.question)
  claim every bag_at, bag in pool.bags {
    if pool.allows(report_at, bag_at) {
      is_shown_or_outranked(result.bags, tag, bag.id, pool.standing(report_at, bag_at))
    }
  }

  review(pool, pool.reports[report_at], pool.bags_for(report_at, most_shown))
}

fn review(pool: Pool, report: Report, matches: [Match]) -> ReportReview {
  proved require matching.is_in_order(matches)
  proved require every each in matches { pool.scores(each) and each.candidate.report == report }
  claim result.report_id == report.id and result.bags.size == matches.size
  claim has_whole_tags_first(result.bags, report.description.tag)
  claim asks_for_no_needless_photo(report.description.tag, result.bags, result.question)
  claim every at, shown in result.bags {
    shown.id == matches[at].candidate.bag.id
      and shown.description == matches[at].candidate.bag.description
      and shown.total == matches[at].score.exact_total()
  }

  claim every at, shown in result.bags {
    shown.rival is some(rival)
      and shows_rival(pool, matches[at].report_at, matches[at].bag_at, rival)
  }

  var bags = List<Ranked>()
  for done, each in matches {
    invariant bags.size == done
      and every at, shown in bags { shown.description == matches[at].candidate.bag.description }

    bag = each.candidate.bag
    bags.push(ranked(bag.id, bag.description, each, some(rival(pool, each))))
  }

  ReportReview {
    report_id: report.id,
    description: report.description,
    rival: if bags.first() is some(best) { best.rival else none } else { none },
    bags,
    question: question_about_bags(pool, report, matches),
  }
}

fn vocabulary(pool: Pool) -> Vocabulary {
  Vocabulary { glossary: pool.glossary, rarity: pool.rarity }
}

// Tries the best bag against each that's close to it, until the question isn't for a photo.
fn question_about_bags(pool: Pool, report: Report, matches: [Match]) -> Question? {
  claim every at in 1..matches.size {
    (best, other) = (matches[0].candidate.bag, matches[at].candidate.bag)
    if matches[0].score.is_rivaled_by(matches[at].score)
        and tags.receipt_would_tell(
          report.description.tag, best.description.tag, other.description.tag,
        ) {
      result is some(question) and question.about != :photo
    }
  }

  best = try matches.first()
  var photo: Question? = none
  for at in 1..matches.size {
    if not best.score.is_rivaled_by(matches[at].score) { continue }
    asked = questions.between_bags(
      report,
      best.candidate.bag,
      matches[at].candidate.bag,
      vocabulary(pool),
    )

    if asked.about != :photo { return asked }
    photo = asked
  }

  photo
}

fn close_pair(matches: [Match]) -> (Match, Match)? {
  [best, next, ..] = matches else return none
  if best.score.is_rivaled_by(next.score) { (best, next) } else { none }
}

// A bag can be by far the best for one report, and still belong to someone else.
fn rival(pool: Pool, own: Match) -> Rival? {
  proved require pool.scores(own)
  claim shows_rival(pool, own.report_at, own.bag_at, result)

  claims = pool.reports_for(own.bag_at, 2)
  prove every each in claims { each.standing() == pool.standing(each.report_at, own.bag_at) }
  prove claims.size < 2 or claims[0].report_at != claims[1].report_at
  other = try claims.first_where(each => each.report_at != own.report_at)
  prove every at in 0..pool.reports.size {
    if at != own.report_at and at != other.report_at and pool.allows(at, own.bag_at) {
      matching.is_ahead(other.standing(), pool.standing(at, own.bag_at))
    }
  }

  if not own.score.is_rivaled_by(other.score) { return none }
  Rival {
    report_id: other.candidate.report.id,
    total: other.score.total(),
    question: questions.between_reports(
      own.candidate.bag,
      own.candidate.report,
      other.candidate.report,
      vocabulary(pool),
    ),
  }
}

pub data BagReview {
  bag_id: Int,
  description: Description,
  reports: List<Ranked>,
  question: Question?,
}

pub BagReview is Json { writes_null = true }

pub fn of_bag(pool: Pool, bag_at: Size) -> BagReview {
  claim result.bag_id == pool.bags[bag_at].id

  spec tag = pool.bags[bag_at].description.tag
  claim has_whole_tags_first(result.reports, tag)
  claim every each in result.reports {
    any report_at, report in pool.reports {
      (each.id, each.description) == (report.id, report.description)
        and pool.allows(report_at, bag_at)
        and each.total == pool.total(report_at, bag_at)
    }
  }

  claim every report_at, report in pool.reports {
    if pool.allows(report_at, bag_at) {
      is_shown_or_outranked(result.reports, tag, report.id, pool.standing(report_at, bag_at))
    }
  }

  bag = pool.bags[bag_at]
  matches = pool.reports_for(bag_at, most_shown)
  BagReview {
    bag_id: bag.id,
    description: bag.description,
    reports: matches.map(each => {
      ranked(each.candidate.report.id, each.candidate.report.description, each)
    }),
    question: close_pair(matches).map(((best, next)) => {
      questions.between_reports(bag, best.candidate.report, next.candidate.report, vocabulary(pool))
    }),
  }
}

// One page of the reports that have a strong match. `next` is the `after` for the following page.
pub data Queue { items: List<ReportReview>, next: Int? }
pub Queue is Json { writes_null = true }

pub spec fn is_sound(pool: Pool, item: ReportReview) -> Bool {
  any report_at, report in pool.reports {
    item.report_id == report.id
      and offers_only_possible(pool, report_at, item.bags)
      and shows_all_rivals(pool, report_at, item.bags)
      and has_whole_tags_first(item.bags, report.description.tag)
      and asks_for_no_needless_photo(report.description.tag, item.bags, item.question)
  }
}

pub spec fn has_strong_match(pool: Pool, report_at: Int) -> Bool {
  0 <= report_at < pool.reports.size and any bag_at in 0..pool.bags.size {
    pool.allows(report_at, bag_at) and pool.total(report_at, bag_at) >= pool.bar
  }
}

pub spec fn is_in_id_order(reports: [Report]) -> Bool {
  every later in 0..reports.size {
    every earlier in 0..later { reports[earlier].id < reports[later].id }
  }
}

// Goes through the reports whose ids are above `after`, until it has found `limit` with a strong
// match or has tried `most_tried`. Each is tried against the whole shelf, so without that second
// limit a backlog that matches nothing could outlast any request.
pub fn queue(pool: Pool, after: Int, limit: Int, most_tried: Int) -> Queue {
  require limit >= 1, most_tried >= 1
  claim every item in result.items { is_sound(pool, item) }

  // A page skips no report that has a strong match.
  claim if is_in_id_order(pool.reports) {
    every at, report in pool.reports {
      if after < report.id <= (result.next else report.id) and has_strong_match(pool, at) {
        any item in result.items { item.report_id == report.id }
      }
    }
  }

  start = pool.reports.partition_point(report => report.id <= after)
  var items = List<ReportReview>()
  for at in start..pool.reports.size {
    if items.size == limit or at - start == most_tried {
      return Queue { items, next: pool.reports[at - 1].id }
    }

    matches = pool.bags_for(at, most_shown)
    prove if has_strong_match(pool, at) { matches.size > 0 and matches[0].is_strong }
    best = matches.first() else continue
    if not best.is_strong { continue }

    // A close runner-up is shown even if it isn't strong, since the question is about it.
    shown = matches.filter(each => each.is_strong or best.score.is_rivaled_by(each.score))

    prove matching.is_in_order(shown)
    item = review(pool, pool.reports[at], shown)
    prove offers_only_possible(pool, at, item.bags)
    prove shows_all_rivals(pool, at, item.bags)
    items.push(item)
  }

  Queue { items, next: none }
}
