import test_tabs { css, open_tab }
import ../art/looking { apparent_fate }
import ../reading { picture }
import ../rules/forecast { Fate }

test "each ledge in the rules is pictured as its words say" with test_tabs {
  tab = open_tab("/")
  tab.click("Rules")
  rules = tab.texts(css(".help li"))
  for (words, fate) in [
    ("Pale ledges exist while it shines", Fate.staying),
    ("Black ledges exist while it's dark", Fate.staying),
    ("A cracked ledge vanishes", Fate.vanishing),
    ("isn't there", Fate.absent),
    ("A checkered one appears", Fate.appearing),
  ] {
    index = rules.find_where(rule => rule.contains(words)) else panic("a rule is missing")
    expect apparent_fate(picture(tab, ".help li:nth-child({index + 1}) g")) == fate
  }
}

test "the rules picture every way that a ledge can look" with test_tabs {
  tab = open_tab("/")
  tab.click("Rules")
  var pictured = List<Fate?>()
  for number in 1..=tab.count(css(".help li")) {
    pictured.push(apparent_fate(picture(tab, ".help li:nth-child({number}) g")))
  }

  expect Fate.all.all(fate => pictured.has(fate))
}

test "the rules explain the workshop" with test_tabs {
  tab = open_tab("/")
  tab.click("Rules")
  for words in ["New screen", "Remix", "paint with Space", "Copy link", "200,000 positions"] {
    expect tab.has_text(css(".workshop-rules"), words)
  }
}

test "the rules explain another night" with test_tabs {
  tab = open_tab("/")
  tab.click("Rules")
  for words in ["Another night", "a phase later", "is skipped", "only night 1 keeps a best"] {
    expect tab.has_text(css(".help li:last-child"), words)
  }
}
