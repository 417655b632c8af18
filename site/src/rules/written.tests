import unicode

fn full(value: Int) -> Number { Number { value, digits: 4 } }

test "three numbers are kept in the order they were written" {
  text = each("03/04/2026", "03.04.2026", " 03-04-2026 ", "03 04 2026", "03042026", "03–04–2026")
  expect parse(text) == Written { shape: :numbers(pair(3), pair(4), full(2026)) }
}

test "a full year and a month's name leave no doubt about the order" {
  text = each(
    "2026/03/14",
    "20260314",
    "14 March 2026",
    "Mar 14th, 2026",
    "the 14th of MARCH 2026",
    "2026-Mar-14",
    "14. März 2026",
    "14 mars 2026",
    "14 de marzo de 2026",
    "14\u{a0}março 2026",
  )
  has_month_name = text is not "2026/03/14" | "20260314"
  expect parse(text) == Written { shape: :in_known_order(full(2026), 3, pair(14)), has_month_name }
}

expect parse("03-Apr-26")?.shape == Shape.around_name(pair(3), 4, pair(26))
expect parse("46115")?.shape == Shape.day_count(46115)

test "a weekday may come first or last" {
  text = each(
    "Tue 03/03/26",
    "03/03/26 (Tuesday)",
    "mar. 3 mars 2026",
    "Tues, Mar 3 2026",
    "Mar 3 2026 Tue",
  )
  expect parse(text)?.weekdays == [2]
}

test "a word that could be two weekdays keeps both" {
  expect parse("Do 05.03.26")
    == Written { shape: :numbers(pair(5), pair(3), pair(26)), weekdays: [4, 7] }
}

test "th is Thursday only when it stands by itself at either end" {
  expect parse(each("Th 05/03/26", "(Th.) 5th March 2026", "05/03/26 (Th)"))?.weekdays == [4]
  expect parse(each("2026 March 5th", "5 th March 2026"))?.weekdays == []
}

test "other text isn't a date" {
  text = each(
    "",
    "soon",
    "03/04",
    "March 2026",
    "1/2/3/4",
    "3 jui 2026",
    "0",
    "2026",
    "Mar 9",
    "-46115",
    "123456",
    "12345678",
    "03/04/2026?",
    "99999999999999999999",
    "3/004/2026",
    "003/4/2026",
    "三月",
  )
  expect parse(text) is none
}

test "two letters are a weekday unless both are capitals" {
  word = each("Mo", "Di", "We", "Th", "Fr", "Sa", "Sá", "Su")
  place = each("_ 03/04/2026", "03/04/2026 (_)", "_., 3. März 2026", "_ 25TH MARCH 2026", "46115 _")
  expect parse(place.replace("_", unicode.upper(word))) is none
  expect parse(place.replace("_", word))?.weekdays.is_empty() == false
  expect parse(place.replace("_", unicode.lower(word))) == parse(place.replace("_", word))
}

test "capitals change no other word" {
  text = each("FRI 03/04/2026", "2026 MARCH 25TH", "LE 1ER AOÛT 2026", "3 DE MAYO DE 2026")
  expect parse(text) is not none and parse(text) == parse(unicode.lower(text))
}
