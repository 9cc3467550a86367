// The terms in which src/reviews.stet's claims say what a supervisor must be shown.
part of reviews

// ## Either kind of list

// What the rules on a list's order ask of a bag or a report in it.
pub spec data Line { id: Int, total: Int, tag: Tag }

pub spec fn ReportReview.lines(self) -> [Line] {
  @bags.map(each => Line { id: each.id, total: each.total, tag: each.description.tag })
}

pub spec fn BagReview.lines(self) -> [Line] {
  @reports.map(each => Line { id: each.id, total: each.total, tag: each.description.tag })
}

// Rule 5: this id is shown, unless ten others are that rank at least as high. One that has the
// whole of this tag outranks one that hasn't, and otherwise it's by their totals.
pub spec fn is_shown_or_outranked(shown: [Line], tag: Tag, id: Int, pair: Standing) -> Bool {
  (any each in shown { each.id == id })
    or (shown.size == 10 and every each in shown {
      if tags.is_whole_match(tag, each.tag) == pair.has_whole_tag {
        each.total >= pair.total
      } else {
        not pair.has_whole_tag
      }
    })
}

// Rule 12: nothing that has the whole of this tag is listed behind something that hasn't.
pub spec fn has_whole_tags_first(shown: [Line], tag: Tag) -> Bool {
  every later in 0..shown.size {
    every earlier in 0..later {
      tags.is_whole_match(tag, shown[earlier].tag) or not tags.is_whole_match(tag, shown[later].tag)
    }
  }
}

// ## A report's list

// Each bag shown could be the report's, and is shown with its own description and total.
pub spec fn offers_only_possible(pool: Pool, report_at: Int, shown: [RankedBag]) -> Bool {
  0 <= report_at < pool.reports.size and every each in shown {
    any bag_at, bag in pool.bags {
      (each.id, each.description) == (bag.id, bag.description)
        and pool.allows(report_at, bag_at)
        and each.total == pool.total(report_at, bag_at)
    }
  }
}

// The bag could be the other report's too, and fits that about as well or better.
pub spec fn is_rival(pool: Pool, report_at: Int, bag_at: Int, other_at: Int) -> Bool {
  require 0 <= report_at < pool.reports.size, 0 <= other_at < pool.reports.size
  require 0 <= bag_at < pool.bags.size

  (own, other) = (pool.standing(report_at, bag_at), pool.standing(other_at, bag_at))
  other_at != report_at
    and pool.allows(other_at, bag_at)
    and if own.has_whole_tag == other.has_whole_tag {
      other.total >= own.total - 10
    } else {
      other.has_whole_tag
    }
}

// A rival is shown just when there is one, with its own id and total.
pub spec fn shows_rival(pool: Pool, report_at: Int, bag_at: Int, shown: Rival?) -> Bool {
  opaque

  require 0 <= report_at < pool.reports.size, 0 <= bag_at < pool.bags.size

  if shown is some(found) {
    any at, other in pool.reports {
      is_rival(pool, report_at, bag_at, at)
        and found.report_id == other.id
        and found.total == pool.total(at, bag_at)
    }
  } else {
    every at in 0..pool.reports.size { not is_rival(pool, report_at, bag_at, at) }
  }
}

// Rule 18: that goes for every bag that's listed.
pub spec fn shows_all_rivals(pool: Pool, report_at: Int, shown: [RankedBag]) -> Bool {
  0 <= report_at < pool.reports.size and every each in shown {
    any bag_at, bag in pool.bags {
      each.id == bag.id and shows_rival(pool, report_at, bag_at, each.rival)
    }
  }
}

// Rule 20: if more of the passenger's digits could tell the best bag from a close one that's
// listed, there's a question, and it isn't for a photo.
pub spec fn asks_for_no_needless_photo(told: Tag, shown: [RankedBag], asked: Question?) -> Bool {
  every at in 1..shown.size {
    (best, other) = (shown[0].description.tag, shown[at].description.tag)
    if tags.is_whole_match(told, best) == tags.is_whole_match(told, other)
        and shown[at].total >= shown[0].total - 10
        and tags.receipt_would_tell(told, best, other) {
      asked is some(question) and question.about != :photo
    }
  }
}

// ## The queue

pub spec fn is_sound(pool: Pool, item: ReportReview) -> Bool {
  any report_at, report in pool.reports {
    item.report_id == report.id
      and offers_only_possible(pool, report_at, item.bags)
      and shows_all_rivals(pool, report_at, item.bags)
      and has_whole_tags_first(item.lines(), report.description.tag)
      and asks_for_no_needless_photo(report.description.tag, item.bags, item.question)
  }
}

pub spec fn has_strong_match(pool: Pool, report_at: Int) -> Bool {
  0 <= report_at < pool.reports.size and any bag_at in 0..pool.bags.size {
    pool.allows(report_at, bag_at) and pool.total(report_at, bag_at) >= pool.bar
  }
}

pub spec fn is_in_id_order(reports: [Report]) -> Bool {
  every later in 0..reports.size {
    every earlier in 0..later { reports[earlier].id < reports[later].id }
  }
}
