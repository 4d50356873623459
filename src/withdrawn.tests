import ./manifests { Pack }
import ./samples { lineup, pack, survey_of, titles }

// Old has two editions, and shares the paths logo and slot with the lineup.
fn sample() -> Catalog {
  earlier = Pack { ..pack(), titles: titles([("Old", "sd=1 slot=sd"), ("Other", "other=1")]) }
  Catalog(lineup([("Film", "logo=1 slot=new")], [("Old", "hd=1 logo=1 slot=hd")]), [earlier])
}

fn paths_aboard(survey: Survey) -> List<Text> {
  parts_aboard(sample(), survey).map(part => part.path)
}

test "where the lineup doesn't use the path, anything there is aboard" {
  var survey = survey_of("other=1")
  path = each("hd", "sd")
  survey.findings[path] = :missing
  expect paths_aboard(survey).is_empty()

  survey.findings[path] = each(
    Finding.hashed(samples.content("1")),
    :hashed(samples.content("2")),
    :wrong_size(0),
    :not_a_file,
    :unreadable(:denied),
  )
  expect paths_aboard(survey) == [path]
}

test "where the lineup uses the path, only withdrawn contents that it doesn't share are aboard" {
  expect paths_aboard(survey_of(each("logo=1 slot=hd", "slot=sd"))) == ["slot"]

  var survey = survey_of(each("logo=1 slot=new", "logo=2 slot=xx"))
  expect paths_aboard(survey).is_empty()
  survey.findings["slot"] = each(Finding.wrong_size(1), :not_a_file, :unreadable(:denied))
  expect paths_aboard(survey).is_empty()
}
