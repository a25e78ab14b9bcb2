// Each word is a vote by a voter of its own, as in Red=Kırmızı.
fn chart_of(ballots: Str) -> Chart {
  var votes = List<Vote>()
  for voter, ballot in ballots.words().list() {
    (label, some(value)) = ballot.cut('=') else panic("a ballot has an =")
    votes.push(Vote { label: Name(label), value: Name(value), voter })
  }

  Chart.learn(votes)
}

fn Chart.key_for(self, label: Str) -> Text { @meaning(Name(label))?.key else "nothing" }

test "one vote teaches a label" {
  expect chart_of("Red=KIRMIZI").key_for("RED") == "kırmızı"
  expect chart_of("Red=KIRMIZI").key_for("Blue") == "nothing"
}

test "a label's meaning needs two thirds of the votes" {
  expect chart_of("38=l 38=m 38=m").key_for("38") == "m"
  expect chart_of(each("38=l 38=m", "38=l 38=l 38=m 38=m 38=m")).key_for("38") == "nothing"
}

test "a repeated vote counts once" {
  slip = Vote { label: Name("38"), value: Name("l"), voter: 1 }
  right = Vote { label: Name("38"), value: Name("m"), voter: 2 }
  expect Chart.learn([slip, slip, slip, right, Vote { ..right, voter: 3 }]).key_for("38") == "m"
}

test "a second label needs two votes, or the value's own spelling" {
  expect chart_of("38=m 38=m 40=m").key_for("40") == "nothing"
  expect chart_of("38=m 40=m").label_for(Name("m")) is none
  expect chart_of("38=m 38=m M=m").key_for("M") == "m"

  both = chart_of("38=m 38=m 38=m Medium=m Medium=m")
  expect both.key_for(each("38", "Medium")) == "m"
  expect both.label_for(Name("M"))?.text == "38"
}
