// Each letter is a page. The result has each new page's partner, or - if it has none.
fn paired(old_letters: Str, new_letters: Str) -> Text {
  partners(pages_of(old_letters), pages_of(new_letters))
    .map(found => if found is some(number) { "{number}" } else { "-" })
    .join("")
}

fn pages_of(letters: Str) -> List<Page> { letters.char_list().map(letter => [["{letter}"]]) }

test "the pages after a gain or a loss keep their partners" {
  expect paired("abc", "axbc") == "1-23"
  expect paired("abc", "xabc") == "-123"
  expect paired("abcd", "ad") == "14"
  expect paired("abc", "c") == "3"
}

test "the pages that are left go by number" {
  expect paired("abc", "xyz") == "123"
  expect paired("abc", "xyzbc") == "1--23"
  expect paired("abcd", "xd") == "14"
  expect paired("abc", "xbyz") == "123-"
}

test "of pages that are alike, those at the front are paired first, and none twice" {
  expect paired("abc", "abbc") == "12-3"
  expect paired("abbc", "abc") == "124"
  expect paired("aa", "aaaa") == "12--"
  expect paired("abbc", "axbbc") == "1-234"
}

test "a page is undisturbed if it's untouched or has only moved" {
  (old_pages, new_pages) = (pages_of("abc"), pages_of("axyc"))
  expect fates(old_pages, new_pages) == [:untouched, :changed, :added, :moved(3)]
  expect undisturbed(old_pages, new_pages) == Map.of_pairs([(1, 1), (3, 4)])
}
