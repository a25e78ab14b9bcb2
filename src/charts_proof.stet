// Says what a chart holds in terms of the votes that were cast, whatever their order.
part of charts

// The label and the value are keys, here and below.
pub spec fn has_ballot(votes: [Vote], label: Str, value: Str, voter: Int) -> Bool {
  any vote in votes {
    vote.label.key == label and vote.value.key == value and vote.voter == voter
  }
}

pub spec fn have_same_ballots(a: [Vote], b: [Vote]) -> Bool {
  every label: Text, value: Text, voter: Int {
    has_ballot(a, label, value, voter) == has_ballot(b, label, value, voter)
  }
}

spec fn voters_for(votes: [Vote], label: Str, value: Str) -> [Int] {
  claim every voter in result { has_ballot(votes, label, value, voter) }
  claim every voter: Int {
    if has_ballot(votes, label, value, voter) { result.has(voter) }
  }

  votes.filter(vote => vote.label.key == label and vote.value.key == value).map(vote => vote.voter)
}

data Ballot { value: Text, voter: Int }

spec fn ballots_on(votes: [Vote], label: Str) -> [Ballot] {
  claim every ballot in result { has_ballot(votes, label, ballot.value, ballot.voter) }
  claim every ballot: Ballot {
    if has_ballot(votes, label, ballot.value, ballot.voter) { result.has(ballot) }
  }

  votes
    .filter(vote => vote.label.key == label)
    .map(vote => Ballot { value: vote.value.key, voter: vote.voter })
}

spec fn backers_of(votes: [Vote], label: Str, value: Str) -> Int {
  opaque
  distinct(voters_for(votes, label, value)).size
}

spec fn turnout(votes: [Vote], label: Str) -> Int {
  opaque
  distinct(ballots_on(votes, label)).size
}

spec fn has_majority(votes: [Vote], label: Str, value: Str) -> Bool {
  has_vote(votes, label, value) and 3 * backers_of(votes, label, value) >= 2 * turnout(votes, label)
}

// Two thirds settle a label, unless it rests on one voter and its value has another label.
spec fn is_settled(votes: [Vote], label: Str, value: Str) -> Bool {
  has_majority(votes, label, value)
    and (backers_of(votes, label, value) != 1
      or label == value
      or every other: Text { other == label or not has_majority(votes, other, value) })
}

spec fn Entry.counts(self, votes: [Vote], label: Str) -> Bool {
  @label.key == label
    and (every value: Text { @values.has(value) == has_vote(votes, label, value) })
    and if @meaning is some(value) { @backers == backers_of(votes, label, value.key) }
}

pub spec fn Chart.is_tally_of(self, votes: [Vote]) -> Bool {
  opaque
  (every label: Text {
    @entries.has(label) == any vote in votes { vote.label.key == label }
  })
    and (every label, entry in @entries { entry.counts(votes, label) })
    and every label: Text, value: Text { @says(label, value) == is_settled(votes, label, value) }
}

proof fn same_tally(a: [Vote], b: [Vote], label: Str, value: Str) {
  require every other: Text, voter: Int {
    has_ballot(a, label, other, voter) == has_ballot(b, label, other, voter)
  }

  claim has_vote(a, label, value) == has_vote(b, label, value)
  claim backers_of(a, label, value) == backers_of(b, label, value)
  claim turnout(a, label) == turnout(b, label)

  same_count(voters_for(a, label, value), voters_for(b, label, value))
  prove every ballot in ballots_on(a, label) { ballots_on(b, label).has(ballot) }
  same_count(ballots_on(a, label), ballots_on(b, label))
}

pub proof fn order_of_votes_is_ignored(chart: Chart, a: [Vote], b: [Vote]) {
  require chart.is_tally_of(a), have_same_ballots(a, b)

  claim chart.is_tally_of(b)

  prove every label: Text, value: Text {
    has_vote(a, label, value) == has_vote(b, label, value)
      and backers_of(a, label, value) == backers_of(b, label, value)
      and turnout(a, label) == turnout(b, label)
  } by {
    same_tally(a, b, label, value)
  }

  prove every vote in a { has_vote(a, vote.label.key, vote.value.key) }
  prove every vote in b { has_vote(b, vote.label.key, vote.value.key) }
}

// Whether the entry has the meaning that two thirds give it, before any is put in doubt.
spec fn Entry.is_count_of(self, votes: [Vote], label: Str) -> Bool {
  @counts(votes, label) and every value: Text {
    (@meaning?.key == value) == has_majority(votes, label, value)
  }
}

proof fn count_is_of_all(entry: Entry, group: [Vote], votes: [Vote], label: Str) {
  require entry.is_count_of(group, label), group == votes.filter(vote => vote.label.key == label)

  claim entry.is_count_of(votes, label)

  prove every value: Text {
    has_vote(group, label, value) == has_vote(votes, label, value)
      and backers_of(group, label, value) == backers_of(votes, label, value)
      and turnout(group, label) == turnout(votes, label)
  } by {
    same_tally(group, votes, label, value)
  }
}

// Whether each value has just the labels that mean it.
spec fn lists_labels(labels: Map<Text, List<Text>>, entries: Map<Text, Entry>) -> Bool {
  (every label, entry in entries {
    if entry.meaning is some(value) { labels.get(value.key) is some(keys) and keys.has(label) }
  })
    and every value, keys in labels {
      every key in keys { entries.get(key)?.meaning?.key == value }
    }
}

spec fn repeats_no_first(labels: Map<Text, List<Text>>) -> Bool {
  every _, keys in labels {
    every later in 1..keys.size { keys[0] != keys[later] }
  }
}

proof fn second_label(
  labels: Map<Text, List<Text>>,
  entries: Map<Text, Entry>,
  votes: [Vote],
  label: Str,
  value: Str,
) {
  require lists_labels(labels, entries), repeats_no_first(labels)
  require entries.get(label)?.meaning?.key == value
  require every vote in votes { entries.has(vote.label.key) }
  require every key, entry in entries { entry.is_count_of(votes, key) }

  claim labels.get(value) is some(keys)
    and (keys.size > 1) == any other: Text { other != label and has_majority(votes, other, value) }

  prove every other: Text {
    has_majority(votes, other, value) == labels[value].has(other)
  }

  prove if labels[value].size > 1 {
    has_majority(votes, labels[value][0], value) and has_majority(votes, labels[value][1], value)
  }
}

// Whether the voters and the list each hold just the ballots of these votes, once.
spec fn holds_ballots(voters: Map<Text, Set<Int>>, cast: [Ballot], votes: [Vote]) -> Bool {
  cast.all_distinct(ballot => ballot)
    and (every ballot: Ballot {
      cast.has(ballot) == (voters.get(ballot.value) is some(known) and known.has(ballot.voter))
    })
    and (every ballot: Ballot {
      cast.has(ballot) == any vote in votes {
        vote.value.key == ballot.value and vote.voter == ballot.voter
      }
    })
    and (every value: Text {
      voters.has(value) == any vote in votes { vote.value.key == value }
    })
    and voters.values().sum(known => known.size) == cast.size
}

spec fn lists_voters(voters: Map<Text, Set<Int>>, votes: [Vote], label: Str) -> Bool {
  (every value: Text { voters.has(value) == has_vote(votes, label, value) })
    and (every value, known in voters {
      known.size > 0 and known.size == backers_of(votes, label, value)
    })
    and voters.values().sum(known => known.size) == turnout(votes, label)
}

proof fn ballots_are_counted(
  voters: Map<Text, Set<Int>>,
  cast: [Ballot],
  votes: [Vote],
  label: Str,
) {
  require holds_ballots(voters, cast, votes), every vote in votes { vote.label.key == label }

  claim lists_voters(voters, votes, label)

  prove every ballot: Ballot {
    cast.has(ballot) == has_ballot(votes, label, ballot.value, ballot.voter)
  }

  is_counted(cast, ballots_on(votes, label))
  prove every value, known in voters {
    known.size > 0 and known.size == backers_of(votes, label, value)
  } by {
    prove every voter: Int { known.has(voter) == has_ballot(votes, label, value, voter) } by {
      prove cast.has(Ballot { value, voter }) == known.has(voter)
    }

    prove every voter in known.keys() { voters_for(votes, label, value).has(voter) }
    prove every voter in voters_for(votes, label, value) { known.keys().has(voter) }
    is_counted(known.keys(), voters_for(votes, label, value))
  }
}

pub spec fn Chart.is_within(self, wider: Chart) -> Bool {
  every label: Text, value: Text {
    if @says(label, value) { wider.says(label, value) }
  }
}

pub spec fn Chart.translates_nothing(self) -> Bool {
  every label: Text, value: Text {
    if @says(label, value) { label == value }
  }
}

// Whether the charts differ only in their order and spelling.
pub spec fn Chart.is_like(self, other: Chart) -> Bool {
  (every label: Text { @entries.has(label) == other.entries.has(label) })
    and (every label: Text, value: Text { @says(label, value) == other.says(label, value) })
    and every label, ours in @entries {
      other.entries.get(label) is some(theirs) and ours.is_like(theirs)
    }
}

pub spec fn Entry.is_like(self, other: Entry) -> Bool {
  @meaning?.key == other.meaning?.key
    and (@meaning is none or @backers == other.backers)
    and every value: Text { @values.has(value) == other.values.has(value) }
}

pub proof fn charts_are_alike(first: Chart, a: [Vote], second: Chart, b: [Vote]) {
  require first.is_tally_of(a), second.is_tally_of(b), have_same_ballots(a, b)

  claim first.is_like(second)

  order_of_votes_is_ignored(first, a, b)
  prove every label: Text, value: Text { first.says(label, value) == second.says(label, value) }
}
