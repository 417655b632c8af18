// The examples in README.md. If one of these has to change, change it there too.
import test_tabs { css }
import ./helpers { open_sheet }
import ./rules/sheet

with test_tabs

test "the first example runs as shown" {
  tab = open_sheet("""
    Office,Date
    Leeds,25/02/2026
    Leeds,03/04/2026
    Reno,Wed 03/04/2026
    Kobe,03/04/2026
    Oslo,03/04/2026
    Oslo,31/04/2026
    """)
  expect tab.texts(css(".questions h3"))
    == ["Kobe: which way do these read?", "Oslo: which way do these read?"]
  tab.click(css(".questions article:first-child b", text: "Day first"))
  tab.click("Download the table")
  expect tab.downloads()[0].body.utf8_lossy().trim_prefix("\u{feff}").trim_end() == """
    Office,Date
    Leeds,2026-02-25
    Leeds,2026-04-03
    Reno,2026-03-04
    Kobe,2026-04-03
    Oslo,[open] 03/04/2026
    Oslo,[rejected] 31/04/2026
    """
}

// How many rows there are under two headings, or none if the paste is refused.
fn rows_in(picture: Str) -> Int? {
  headings = if picture.has(',') { "a,b" } else { "a\tb" }
  table = sheet.read("{headings}\n{picture.replace("⇥", "\t").replace("⏎", "\n")}") catch _ {
    return none
  }

  table.rows.size - 1
}

test rows_in {
  `"⇥1⏎"⇥2`       => 2
  `"a"⇥1⏎"⇥2`     => 2
  `1⇥"two⏎lines"` => 1
  `1⇥"urgent⏎"⇥2` => none
  `1⇥"⏎late"`     => 1
  `1⇥"⏎2⇥late"`   => 2
  `"⇥1⏎2⏎"⇥3`     => 3
  `"⏎late⏎"⇥1`    => none
  `",1⏎",2`       => none
  `1,"⏎"`         => 1
}
