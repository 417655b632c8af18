test "each language's months are known as they're abbreviated" {
  year = each(
    "jan feb mar apr may jun jul aug sept oct nov dec",
    "jan feb mrz apr mai jun jul aug sep okt nov dez",
    "janv fevr mars avr mai juin juil aout sept oct nov dec",
    "ene feb mar abr may jun jul ago sep oct nov dic",
    "gen feb mar apr mag giu lug ago set ott nov dic",
    "jan fev mar abr mai jun jul ago set out nov dez",
  )
  for index, word in year.words().list() { expect months_called(word) == [index + 1] }
}

test "each language's weekdays are known as they're abbreviated" {
  week = each(
    "mon tue wed thu fri sat sun",
    "mon die mit don fre sam son",
    "lun mar mer jeu ven sam dim",
    "lun mar mie jue vie sab dom",
    "lun mar mer gio ven sab dom",
    "seg ter qua qui sex sab dom",
  )
  for index, word in week.words().list() { expect weekdays_called(word) == [index + 1] }
}
