import ./samples { at }

fn key(name: Str) -> Text { at("1 {name}").street.key }

// As the ticket gives them.
const common_words = """
  Alley/Aly Avenue/Av/Ave Boulevard/Blvd Circle/Cir Court/Ct Drive/Dr Fort/Ft Highway/Hwy Lane/Ln
  Mount/Mt Parkway/Pkwy Place/Pl Road/Rd Square/Sq Street/Saint/St Terrace/Ter Trail/Trl Way
  """

// Each spelling, with its group.
fn spellings() -> List<(Text, Text)> {
  var all = List<(Text, Text)>()
  for group in common_words.words() {
    for spelling in group.split('/') { all.push((spelling, group)) }
  }

  all
}

test "two common words are one exactly when they're in the same group, wherever they stand" {
  pattern = each("_", "_ Paul", "Main _", "Old _ 12", "_ Oak _")
  for (a, group_of_a) in spellings() {
    for (b, group_of_b) in spellings() {
      is_same = key(pattern.replace("_", a)) == key(pattern.replace("_", b))
      expect (a, b, is_same) == (a, b, group_of_a == group_of_b)
    }
  }
}

test "only a whole word has a short form, and only a listed one" {
  (name, other) = each(
    ("Broadway", "Broad Way"),
    ("Streeter Rd", "Ster Rd"),
    ("Saint-Paul Ave", "St-Paul Ave"),
    ("Main Str", "Main St"),
    ("Main Wy", "Main Way"),
    ("Main St", "Main"),
  )
  expect key(name) != key(other)
}

test "initials are joined before a common word is looked for" {
  expect key("Main S.T.") == key("Main Street")
  expect key("R O A D 5") == key("Rd 5")
}
