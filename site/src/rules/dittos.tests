// What the first quote means, in lines that come under two headings.
fn first_meaning(picture: Str) -> Meaning? {
  text = picture.replace("⇥", "\t").replace("⏎", "\n")
  start = try text.find('"')
  meaning_at(text, start, '\t', text[..start].count("\t"), 2)
}

test first_meaning {
  `"Leeds⇥1⏎"⇥2`  => :unclear
  `1⇥"urgent⏎"⇥2` => :unclear
  `"two⏎lines"⇥1` => :quote
  `"⇥1⏎"⇥2`       => :ditto
  `"⏎late"⇥1`     => :quote
  `"⇥007"⇥1`      => :quote
  `"⇥"⇥wide`      => :unclear
  `"⇥1⏎short⏎"⇥2` => :ditto
  `1⇥"⏎short⏎2⇥"` => :ditto
  `1⇥"⏎short⏎"⇥2` => :ditto
  `"⏎late⏎"⇥1`    => :unclear
}
