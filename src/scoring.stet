// How much speaks for a candidate, in points.
import json { Json }
import ./looks { Likeness }
import ./luggage { Bag, Candidate, Report }
import ./tags { Tag }
import ./weighing { Rarity }

// The total at which a match is strong.
pub type Bar = Int where 50 <= it <= 80

// The more bags there are, the better the best wrong one looks by chance. So the bar rises by 3
// each time that the shelf doubles from 100 bags.
pub fn bar_for(bags: Size) -> Bar {
  var bar: Bar = 50, doubled = 200
  while doubled <= bags and bar <= 77 {
    bar += 3
    doubled *= 2
  }

  bar
}

// Two totals that differ by no more than this can't be told apart.
const close_margin = 10

// It's kept in parts, so that a supervisor can see where the points came from.
pub data Score { color: Int, shape: Int, tag: Int, contents: Int, route: Int }
pub Score is Json

pub fn Score.total(self) -> Int { @color + @shape + @tag + @contents + @route }

// The same for claims, where it can't overflow.
pub spec fn Score.exact_total(self) -> Int { @color + @shape + @tag + @contents + @route }

pub fn Score.is_strong(self, bar: Bar) -> Bool { @total() >= bar }

// Only ten digits that agree earn this much.
pub fn Score.has_whole_tag(self) -> Bool {
  @tag
    == tags.serial_start + (tags.size - tags.serial_start) * serial_digit_points + whole_tag_points
}

// Returns whether `other` is too good to pass over in favor of this one.
pub fn Score.is_rivaled_by(self, other: Score) -> Bool {
  if @has_whole_tag() != other.has_whole_tag() { return other.has_whole_tag() }
  other.total() >= @total() - close_margin
}

// How a bag's words compare with a report's items, in summed weights.
pub data Overlap {
  earned: Size = 0,   // The heaviest word that the bag has of each item.
  missing: Size = 0,  // The items that it has no word of.
  shared: Size = 0,   // Every word that it has. This only settles ties.
}

pub spec fn Overlap.is_between(self, items: [Set<Text>], bag: Set<Text>, rarity: Rarity) -> Bool {
  @earned == rarity.earned(items, bag)
    and @missing == rarity.missing(items, bag)
    and @shared == rarity.shared(items, bag)
}

// A missing item costs only a fifth of its weight, since handlers don't list everything and people
// have different words for things. However many there are, half of what's earned is left. What the
// passenger left out costs nothing.
pub fn Overlap.points(self) -> Int { @earned - min(@missing / 5, @earned / 2) }

table color_points(likeness: Likeness) -> Int {
  :same      => 20
  :similar   => 12
  :different => 0
}

table shape_points(likeness: Likeness) -> Int {
  :same      => 10
  :similar   => 5
  :different => 0
}

const serial_digit_points = 9
const whole_tag_points = 30
const misrouted_points = -8

fn tag_points(lost: Tag, found: Tag) -> Int {
  airline_digits = tags.shared_digits(lost, found, 0, tags.serial_start)
  serial_digits = tags.shared_digits(lost, found, tags.serial_start, tags.size)
  bonus = if airline_digits + serial_digits == tags.size { whole_tag_points } else { 0 }
  airline_digits + serial_digits * serial_digit_points + bonus
}

// README.md's points for all but the contents.
pub spec fn outside_points(report: Report, bag: Bag) -> Int {
  opaque

  (lost, found) = (report.description, bag.description)
  airline = tags.same_digits(lost.tag, found.tag, 0, 4)
  serial = tags.same_digits(lost.tag, found.tag, 4, 10)
  color_points(looks.compare_colors(lost.color, found.color))
    + shape_points(looks.compare_shapes(lost.shape, found.shape))
    + airline
    + 9 * serial
    + (if airline + serial == 10 { 30 } else { 0 })
    - (if report.calls_here { 0 } else { 8 })
}

pub spec fn contents_points(earned: Int, missing: Int) -> Int {
  if missing / 5 > earned / 2 { earned - earned / 2 } else { earned - missing / 5 }
}

pub fn score(candidate: Candidate, overlap: Overlap) -> Score {
  claim result.exact_total()
    == outside_points(candidate.report, candidate.bag)
      + contents_points(overlap.earned, overlap.missing)

  spec reported_tag = candidate.report.description.tag
  spec found_tag = candidate.bag.description.tag
  claim result.has_whole_tag() == tags.is_whole_match(reported_tag, found_tag)

  // A whole tag that agrees is strong, whatever else is wrong.
  claim if tags.is_whole_match(reported_tag, found_tag) {
    every bar: Bar { result.is_strong(bar) }
  }

  // The world is full of black suitcases, so looks alone are never strong.
  claim if (found_tag == tags.unknown or reported_tag == tags.unknown) and overlap.earned == 0 {
    every bar: Bar { not result.is_strong(bar) }
  }

  lost = candidate.report.description
  found = candidate.bag.description
  Score {
    color: color_points(looks.compare_colors(lost.color, found.color)),
    shape: shape_points(looks.compare_shapes(lost.shape, found.shape)),
    tag: tag_points(lost.tag, found.tag),
    contents: overlap.points(),
    route: if candidate.report.calls_here { 0 } else { misrouted_points },
  }
}

// Returns the most that any report could score for this bag, apart from contents.
pub fn best_outside(bag: Bag) -> Score {
  claim every report: Report { outside_points(report, bag) <= result.exact_total() }
  claim every told: Tag {
    if tags.is_whole_match(told, bag.description.tag) { result.has_whole_tag() }
  }

  tag = tag_points(bag.description.tag, bag.description.tag)
  Score { color: color_points(:same), shape: shape_points(:same), tag, contents: 0, route: 0 }
}

// Sharing a heavier item in place of a lighter one never lowers a score.
pub proof fn heavier_never_scores_less(candidate: Candidate, light: Overlap, heavy: Overlap) {
  require heavy.earned >= light.earned, heavy.missing <= light.missing
  claim score(candidate, heavy).total() >= score(candidate, light).total()
}

// No color, shape and part of a tag earn as much as a whole tag does.
pub proof fn whole_tag_outweighs_looks(report: Report, a: Bag, b: Bag) {
  spec tag = report.description.tag
  claim if tags.is_whole_match(tag, a.description.tag)
      and not tags.is_whole_match(tag, b.description.tag) {
    outside_points(report, a) > outside_points(report, b)
  }
}
