// Pairs a book's old pages with its new ones, so that a page is known when its number changes.
import ./layout { Page }

// How a new page compares with the old one that it's paired with.
pub type Fate =
  | untouched   // They're alike, and have the same number.
  | moved(Int)  // They're alike, but the old one had this other number.
  | changed     // They differ, and have the same number.
  | added       // It has no partner.

// The fate of each new page, in order.
pub fn fates(old_pages: [Page], new_pages: [Page]) -> List<Fate> {
  claim are_fates(old_pages, new_pages, result)

  var found = List<Fate>()
  for index, paired in partners(old_pages, new_pages) {
    found.push(match paired {
      none => :added
      some(from) if old_pages[from - 1] != new_pages[index] => :changed
      some(from) if from != index + 1 => :moved(from)
      some(_) => :untouched
    })
  }

  found
}

// The new number of each old page that's untouched or has only moved, by its old number.
pub fn undisturbed(old_pages: [Page], new_pages: [Page]) -> Map<Int, Int> {
  var found = Map<Int, Int>()
  for index, fate in fates(old_pages, new_pages) {
    match fate {
      :untouched => found[index + 1] = index + 1
      :moved(from) => found[from] = index + 1
      :changed | :added => {}
    }
  }

  found
}

// For each new page, the number of the old one that it's paired with, if there is one.
pub fn partners(old_pages: [Page], new_pages: [Page]) -> List<Int?> {
  claim result.size == new_pages.size
  claim every index in 0..result.size { result[index] == partner(old_pages, new_pages, index + 1) }

  (old_count, new_count) = (old_pages.size, new_pages.size)
  most = min(old_count, new_count)
  var front = 0, back = 0
  while front < most and old_pages[front] == new_pages[front] { front += 1 }
  while front + back < most and old_pages[old_count - 1 - back] == new_pages[new_count - 1 - back] {
    back += 1
  }

  prove front == alike_in_front(old_pages, new_pages)
  prove back == alike_at_back(old_pages[front..], new_pages[front..])
  var found = List<Int?>()
  for number in 1..most - back + 1 { found.push(number) }
  found.grow_to(new_count - back, none)
  for number in old_count - back + 1..old_count + 1 { found.push(number) }
  found
}

pub spec fn are_fates(old_pages: [Page], new_pages: [Page], found: [Fate]) -> Bool {
  found.size == new_pages.size and every index in 0..found.size {
    number = index + 1
    paired = partner(old_pages, new_pages, number)
    is_alike = is_like_partner(old_pages, new_pages, number)
    match found[index] {
      :untouched => paired == number and is_alike
      :moved(from) => paired == from and from != number and is_alike
      :changed => paired == number and not is_alike
      :added => paired is none
    }
  }
}

pub spec fn is_like_partner(old_pages: [Page], pages: [Page], number: Int) -> Bool {
  partner(old_pages, pages, number) is some(from)
    and old_pages.get(from - 1) == pages.get(number - 1)
}

// Pages are paired from the front for as long as they're alike, then the rest from the back for as
// long as they're alike, and last those that are left and have the same number.
pub spec fn partner(old_pages: [Page], new_pages: [Page], number: Int) -> Int? {
  front = alike_in_front(old_pages, new_pages)
  back = alike_at_back(old_pages[front..], new_pages[front..])
  if number <= front { return number }
  if number > new_pages.size - back { return number - new_pages.size + old_pages.size }
  if number <= old_pages.size - back { number } else { none }
}

spec fn alike_in_front(a: [Page], b: [Page]) -> Int {
  claim 0 <= result <= min(a.size, b.size)
  claim every i in 0..result { a[i] == b[i] }
  claim result == min(a.size, b.size) or a[result] != b[result]

  if a.size == 0 or b.size == 0 or a[0] != b[0] { return 0 }
  1 + alike_in_front(a[1..], b[1..])
}

spec fn alike_at_back(a: [Page], b: [Page]) -> Int {
  claim 0 <= result <= min(a.size, b.size)
  claim every i in a.size - result..a.size { a[i] == b[i - a.size + b.size] }
  claim result == min(a.size, b.size) or a[a.size - 1 - result] != b[b.size - 1 - result]

  if a.size == 0 or b.size == 0 or a[a.size - 1] != b[b.size - 1] { return 0 }
  1 + alike_at_back(a[..a.size - 1], b[..b.size - 1])
}

// No old page has two partners, so no review is copied. Nor does a page that moves ever change.
pub proof fn pairs_none_twice(old_pages: [Page], new_pages: [Page], a: Int, b: Int) {
  require 1 <= a <= new_pages.size, 1 <= b <= new_pages.size
  claim if partner(old_pages, new_pages, a) is some(from) {
    1 <= from <= old_pages.size
      and (from == a or old_pages[from - 1] == new_pages[a - 1])
      and (a == b or partner(old_pages, new_pages, b) != from)
  }
}

// If a book is as it was from some page to its end, that page is paired with one that's alike,
// whatever happened before it. Only another old page that looks the same could take its place.
pub proof fn keeps_later_pages(old_pages: [Page], new_pages: [Page], from: Int, to: Int) {
  require 1 <= from <= old_pages.size, 1 <= to <= new_pages.size
  require old_pages[from - 1..] == new_pages[to - 1..]
  require every i in 0..old_pages.size { i == from - 1 or old_pages[i] != old_pages[from - 1] }
  claim partner(old_pages, new_pages, to) == from
    or (from <= new_pages.size
      and partner(old_pages, new_pages, from) == from
      and new_pages[from - 1] == old_pages[from - 1])
}
