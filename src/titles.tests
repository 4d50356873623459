import ./manifests { Pack }
import ./samples { lineup, pack, survey_of, titles }

fn sample() -> Catalog {
  last_month = Pack { ..pack(), titles: titles([("Old", "old=1"), ("Film", "video=0")]) }
  Catalog(lineup([("Film", "video=1 audio=1"), ("Song", "song=1")]), [last_month])
}

test "one missing or wrong part makes a title unplayable" {
  expect playable_in_lineup(sample(), survey_of("video=1 audio=1 song=1")).keys()
    == ["Film", "Song"]
  broken = survey_of(each("video=1 song=1", "video=1 audio=2 song=1"))
  expect playable_in_lineup(sample(), broken).keys() == ["Song"]
}

test "an older title is playable, but not an older edition of one in the lineup" {
  survey = survey_of("old=1 video=0")
  expect playable_outside_lineup(sample(), survey).keys() == ["Old"]
  expect playable_in_lineup(sample(), survey).is_empty()
}

test "a withdrawn title is playable by a whole edition, and not by halves of two" {
  earlier = Pack { ..pack(), titles: titles([("Old", "sd=1 mono=1")]) }
  catalog = Catalog(lineup([("Film", "video=1")], [("Old", "hd=1 stereo=1")]), [earlier])
  whole = survey_of(each("hd=1 stereo=1", "sd=1 mono=1"))
  expect playable_outside_lineup(catalog, whole).keys() == ["Old"]
  expect playable_outside_lineup(catalog, survey_of("hd=1 mono=1 sd=2")).is_empty()
}
