// The words in a date, in English, German, French, Spanish, Italian and Portuguese. Each word is
// expected in lower case, without its accents.

const months = [
  "january januar janner janvier enero gennaio janeiro",
  "february februar fevrier febrero febbraio fevereiro",
  "march marz maerz mrz mars marzo marco",
  "april avril abril aprile",
  "may mai mayo maggio maio",
  "june juni juin junio giugno junho",
  "july juli juillet julio luglio julho",
  "august aout agosto",
  "september septembre septiembre settembre setembro",
  "october oktober octobre octubre ottobre outubro",
  "november novembre noviembre novembro",
  "december dezember decembre diciembre dicembre dezembro",
]

const weekdays = [
  "monday montag lundi lunes lunedi segunda",
  "tuesday dienstag mardi martes martedi terca",
  "wednesday weds mittwoch mercredi miercoles mercoledi quarta",
  "thursday donnerstag jeudi jueves giovedi quinta",
  "friday freitag vendredi viernes venerdi sexta",
  "saturday samstag samedi sabado sabato",
  "sunday sonntag dimanche domingo domenica",
]

// The months that a word could name, where 1 is January. "jui" could be juin or juillet.
pub fn months_called(word: Str) -> List<Int> {
  if word.size < 3 { [] } else { lines_with(word, months) }
}

pub fn month_called(name: Str) -> Int? {
  [month] = months_called(name) else return none
  month
}

// The weekdays that a word could name, where 1 is Monday. "do" could be Donnerstag or domingo.
pub fn weekdays_called(word: Str) -> List<Int> {
  if word.size < 2 { [] } else { lines_with(word, weekdays) }
}

// Whether a word says nothing about the date, as in "the 3rd of May" and "3 de mayo".
pub fn is_filler(word: Str) -> Bool {
  word is "st" | "nd" | "rd" | "th" | "the" | "of" | "den" | "le" | "er" | "de" | "del" | "feira"
}

fn lines_with(prefix: Str, lines: [Str]) -> List<Int> {
  var numbers = List<Int>()
  for index, line in lines {
    if line.words().list().any(name => name.starts_with(prefix)) { numbers.push(index + 1) }
  }

  numbers
}
