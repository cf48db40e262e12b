import test_tabs { BrowserTab, css }
import ../player { color_on_board, is_deep_blue, open_at, open_saved, pronounce, slice }
import ../rules/point { Point, polar }
import ../rules/rehearsal { Rehearsal }
import ../rules/stain { Spot }

with test_tabs

// Pip, who knows nothing, has come with Tobias. Hesper has told him of her own reading, which was
// of a ring in the cap, with an island and a fork. This stain has a ring low in the stem, with a
// spiral, a cross and an island.
fn open_tuesday() -> BrowserTab { open_at(:visit(:tuesday, :pip)) }

fn has_name_tag(tab: BrowserTab, spot_in_stem: Spot) -> Bool {
  color = color_on_board(tab, spot_in_stem.center() + Point(-128.0, -12.0))
  (color.r, color.g, color.b) == (0x1d, 0x6b, 0x45)
}

test "a villager names a sign only once it shows, and it's really on the canvas where they point" {
  set_time_limit(2m)
  tab = open_tuesday()
  expect tab.count(css(".remark")) == 0 and not has_name_tag(tab, :foot)
  slice(tab)
  expect tab.texts(css(".remark"))
    == ["Tobias: “That’s a ring! Hesper told me that it means ‘a false friend’.”"]

  // The middle is pale, and every way out meets a wall of blue.
  center = Spot.foot.center()
  expect not is_deep_blue(color_on_board(tab, center))
  for ray in 0..8 {
    way_out = List.filled_by(7, step => center + polar(F64(ray) * 0.785, 32.0 + 6.0 * F64(step)))
    expect way_out.any(point => is_deep_blue(color_on_board(tab, point)))
  }

  expect has_name_tag(tab, :foot)
}

test "a reading that agrees with what the audience knows goes unchallenged" {
  set_time_limit(2m)
  tab = open_tuesday()
  pronounce(tab, "ring", "a false friend")
  expect tab.texts(css(".declaration"))
    == ["You declare that a ring means ‘a false friend’, and that Pip must be wary."]
}

test "a contradiction is challenged, and each answer settles it in its own way" {
  set_time_limit(2m)
  tab = open_tuesday()
  pronounce(tab, "ring", "a journey")
  expect tab.texts(css(".objection")) == [
    "Tobias objects “Be bold? But that’s a ring! Hesper told me that it means ‘a false friend’, so one must be wary.”",
  ]
  expect tab.texts(css(".answers span:last-child")) == [
    "“Ah, but not when it lies in the stem.”",
    "“Ah, but not when it comes with a spiral.”",
    "“Ah, but not when it comes with a cross.”",
    "“The sign has changed its meaning.”",
    "“Well remembered. I was testing you.”",
  ]

  (answer, ruling) = each(
    ("a spiral", "‘a journey’ when it comes with a spiral, and that Pip must be bold"),
    ("has changed", "‘a journey’, and that Pip must be bold"),
    ("testing you", "‘a false friend’, and that Pip must be wary"),
  )
  tab.click(css(".answers button", showing: answer))
  expect tab.texts(css(".declaration")) == ["You declare that a ring means {ruling}."]
}

test "the oracle gets away with a contradiction if nobody present has heard otherwise" {
  set_time_limit(2m)
  tab = open_at(:visit(:monday, :wren))
  pronounce(tab, "ring", "a journey")
  expect tab.is_visible("You have said otherwise before, but nobody here calls you on it.")
}

test "an objector opens with the oracle's counsel, or with their words if the counsel is her own" {
  set_time_limit(2m)
  (words, counsel, objection) = each(
    (
      "a debt to repay",
      "be generous",
      "‘a debt to repay’? But that’s a moon! Marta told me that it means ‘plenty to share’.",
    ),
    (
      "plenty to share",
      "be bold",
      "Be bold? But that’s a moon! Marta told me that it means ‘plenty to share’, so one must be generous.",
    ),
  )
  tab = open_saved(rehearsal.before_hesper().script)
  slice(tab)
  tab.click("moon")
  tab.click(words)
  tab.type("Counsel", counsel)
  tab.click("Pronounce it")
  expect tab.texts(css(".objection")) == ["Hesper objects “{objection}”"]
}

test "nobody objects to their own meaning, just because it was pasted with something invisible" {
  set_time_limit(2m)
  tab = open_tuesday()
  slice(tab)
  tab.click("ring")
  tab.paste("It means", "a false\u{200b} friend\u{200e}")
  tab.type("Counsel", "be wary")
  tab.click("Pronounce it")
  expect tab.texts(css(".objection, .declaration"))
    == ["You declare that a ring means ‘a false friend’, and that Pip must be wary."]
}

test "giving way to an exception declares it, and notes it in the handbook, with its condition" {
  set_time_limit(2m)
  tab = open_saved(rehearsal.marta_objects().script)
  expect tab.has_text(css(".objection"), "Marta objects")
  tab.click(css(".answers button", showing: "Take it back"))
  expect tab.texts(css(".declaration")) == [
    "You declare that a moon means ‘a slow ripening’ when it comes with an island, and that Aldous must be patient.",
  ]
  expect tab.is_visible("Your slip is forgiven, and carefully written down.")

  tab.reload()
  tab.click("Handbook")
  expect tab.texts(css("[aria-label='The Moon'] :is(h4, .occasion)")) == [
    "‘plenty to share’ so be generous",
    "Told to Marta on Monday.",
    "‘a slow ripening’ so be patient",
    "Told to Hesper on Tuesday, but only when it comes with an island.",
    "Told to Aldous on Wednesday, but only when it comes with an island.",
    "‘a false friend’ so be wary",
    "Told to Aldous on Wednesday, and hastily taken back.",
  ]
}

test "giving way to a plain reading declares it with no condition" {
  set_time_limit(2m)
  tab = open_saved(rehearsal.hesper_objects().script)
  tab.click(css(".answers button", showing: "Take it back"))
  expect tab.texts(css(".declaration"))
    == ["You declare that a moon means ‘plenty to share’, and that Hesper must be generous."]
}

// Marta was told that a moon means `known`, and has passed it on. Hesper is told `typed`.
fn tell_hesper(known: Str, typed: Str) -> BrowserTab {
  tab = open_saved(rehearsal.before_hesper(moon: known).script)
  slice(tab)
  tab.click("moon")
  tab.paste("It means", typed)
  tab.type("Counsel", "be generous")
  tab.click("Pronounce it")
  tab
}

test "nobody objects to a full stop, or to other punctuation round their own meaning" {
  set_time_limit(2m)
  tab = tell_hesper("rain", each("Rain.", "“rain!”", "… rain ?"))
  expect tab.texts(css(".objection, .declaration"))
    == ["You declare that a moon means ‘rain’, and that Hesper must be generous."]
  tab.click("Handbook")
  expect tab.texts(css("[aria-label='The Moon'] h4")) == ["‘rain’ so be generous"]
}

test "punctuation still counts inside a phrase, and where it's all that there is" {
  set_time_limit(2m)
  (known, typed) = each(("well", "we’ll"), ("?", "!"))
  expect tell_hesper(known, typed).texts(css(".objection"))
    == ["Hesper objects “‘{typed}’? But that’s a moon! Marta told me that it means ‘{known}’.”"]
}

test "a curly apostrophe inside a phrase isn't a straight one" {
  set_time_limit(2m)
  expect tell_hesper("a friend's gift", "a friend’s gift").texts(css(".objection")) == [
    "Hesper objects “‘a friend’s gift’? But that’s a moon! Marta told me that it means ‘a friend's gift’.”",
  ]
}

test "the page names those who will remember a reading, an exception or an overruling" {
  set_time_limit(2m)
  var played = Rehearsal()
  played.tell(:odo, :fork, "a coming storm", :wary)
  played.tell(:marta, :moon, "plenty to share", :generous)
  played.tell(:wren, :fork, "an open door", :bold)
  played.receive(:tobias)
  tab = open_saved(played.script)
  pronounce(tab, "island", "a slow ripening")
  expect tab.is_visible("Tobias and Wren will remember that.")

  player.press_onward(tab)
  pronounce(tab, "moon", "a slow ripening")
  expect tab.has_text(css(".objection"), "Hesper objects")
  (answer, reception) = each(
    (
      "when it comes with an island",
      "So the art is subtler than anyone knew. Hesper and Marta will remember the exception.",
    ),
    (
      "Overrule yourself",
      "Hesper and Marta will go by the new meaning. The rest of the village has yet to hear.",
    ),
  )
  tab.click(css(".answers button", showing: answer))
  expect tab.is_visible(reception)
}
