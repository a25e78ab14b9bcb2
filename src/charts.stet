// Learns what the marketplace's labels mean, from votes that may include mistakes.
// A label is the marketplace's name for a color or a size, and a value is the seller's.
import ./counting { distinct, is_counted, same_count }
import ./names { Name }

part charts_proof

// A voter is a variant, or a family in a category's chart. Repeating a vote adds nothing.
pub data Vote { label: Name, value: Name, voter: Int }

pub data Entry {
  label: Name,
  meaning: Name?,     // None if the votes don't settle it.
  backers: Int,       // The voters for the most popular value.
  values: Set<Text>,  // The key of each value that got a vote.
}

// The entries are by their labels' keys. The labels are by their meanings' keys, with the best
// attested last.
pub type Chart { pub readonly entries: Map<Text, Entry>, labels: Map<Text, List<Text>> }
  claim every key, entry in @entries { entry.label.key == key }
  claim lists_labels(@labels, @entries)

// The label and the value are keys.
pub spec fn has_vote(votes: [Vote], label: Str, value: Str) -> Bool {
  any vote in votes { vote.label.key == label and vote.value.key == value }
}

pub fn Chart.learn(votes: [Vote]) -> Chart {
  // No meaning is made up.
  claim every key, entry in result.entries {
    entry.label.key == key and if entry.meaning is some(value) { has_vote(votes, key, value.key) }
  }

  // No label is passed over.
  claim every vote in votes { result.entries.has(vote.label.key) }
  claim result.is_tally_of(votes)

  var entries = Map<Text, Entry>(), labels = Map<Text, List<Text>>()
  groups = votes.group_by(vote => copy vote.label.key)
  for key, group in groups {
    invariant every label: Text {
      entries.has(label) == (groups.has(label) and not _rest.has(label))
    }

    invariant every label, entry in entries { entry.is_count_of(votes, label) }
    invariant lists_labels(labels, entries) and repeats_no_first(labels)

    entry = count(group)
    prove entry.is_count_of(group, key)
    proof count_is_of_all(entry, group, votes, key)
    if entry.meaning is some(value) { labels.get_or_insert(value.key, []).push(key) }
    entries[key] = entry
  }

  spec counted = entries
  prove every label, entry in counted {
    if entry.meaning is some(value) {
      (labels[value.key].size > 1)
        == any other: Text { other != label and has_majority(votes, other, value.key) }
    }
  } by {
    if entry.meaning is some(value) { second_label(labels, counted, votes, label, value.key) }
  }

  for key, edit entry in entries {
    invariant every label: Text { entries.has(label) == counted.has(label) }
    invariant every label, now in entries {
      identical(now, Entry { ..counted[label], meaning: now.meaning })
        and now.meaning
          == if not _rest.has(label)
              and counted[label].meaning is some(value)
              and not is_settled(votes, label, value.key) {
                none
              } else {
                counted[label].meaning
              }
    }

    if entry.meaning is some(value) and looks_like_a_slip(entry, labels[value.key].size) {
      entry.meaning = none
    }
  }

  spec listed = labels
  for _, edit keys in labels {
    invariant every value: Text { labels.has(value) == listed.has(value) }
    invariant every value, now in labels {
      every key: Text {
        now.has(key)
          == (listed[value].has(key)
            and (_rest.has(value) or entries.get(key)?.meaning is not none))
      }
    }

    keys.retain(key => entries[key].meaning is not none)
    keys.sort_by(key => (entries[key].backers, key[..]))
  }

  Chart { entries, labels }
}

// Counts the votes on one label. It takes two thirds to settle its meaning, since a closer result
// suggests that the marketplace uses the label for two things.
fn count(votes: [Vote]) -> Entry {
  proved require every vote in votes { vote.label.key == votes[0].label.key }

  claim any vote in votes {
    vote.label == result.label and (result.meaning is none or result.meaning == vote.value)
  }

  claim result.is_count_of(votes, result.label.key)

  voters = voters_by_value(votes)
  best = votes.max_by(vote => voters[vote.value.key].size) else panic("a label has a vote")
  backers = voters[best.value.key].size
  total = voters.map((_, each_value) => each_value.size).sum()
  prove total == turnout(votes, best.label.key)
  prove every value, known in voters {
    known.size <= backers and (value == best.value.key or known.size + backers <= total)
  }

  Entry {
    label: best.label,
    meaning: if 3 * backers >= 2 * total { best.value } else { none },
    backers,
    values: Set.of(voters.keys()),
  }
}

fn voters_by_value(votes: [Vote]) -> Map<Text, Set<Int>> {
  proved require every vote in votes { vote.label.key == votes[0].label.key }

  claim if votes.first() is some(first) { lists_voters(result, votes, first.label.key) }

  var voters = Map<Text, Set<Int>>()
  spec var cast: [Ballot] = []
  for at, vote in votes {
    invariant holds_ballots(voters, cast, votes[..at])

    spec ballot = Ballot { value: vote.value.key, voter: vote.voter }
    spec cast = if cast.has(ballot) { cast } else { cast + [ballot] }
    voters.get_or_insert(vote.value.key, Set()).add(vote.voter)
  }

  prove if votes.first() is some(first) { lists_voters(voters, votes, first.label.key) } by {
    ballots_are_counted(voters, cast, votes, votes[0].label.key)
  }

  voters
}

// One voter isn't enough to give a value a second label. It may be a mislabeled listing, and the
// label's real owner may have no barcodes to outvote it with.
fn looks_like_a_slip(entry: Entry, labels_for_value: Int) -> Bool {
  entry.backers == 1 and labels_for_value > 1 and not entry.is_same_spelling()
}

pub fn Entry.is_same_spelling(self) -> Bool { @meaning is some(value) and value.is_same(@label) }

// The label and the value are keys.
pub spec fn Chart.says(self, label: Str, value: Str) -> Bool {
  @entries.get(label) is some(entry) and entry.meaning is some(meant) and meant.key == value
}

pub fn Chart.meaning(self, label: Name) -> Name? { (try @entries.get(label.key)).meaning }

// The best attested label for a value.
pub fn Chart.label_for(self, value: Name) -> Name? {
  claim (result is none) == every label: Text { not @says(label, value.key) }

  key = try (try @labels.get(value.key)).last()
  @entries[key].label
}

pub fn Chart.means(self, label: Name, value: Name) -> Bool {
  @meaning(label) is some(meant) and meant.is_same(value)
}

// Each settled label, as one voter's votes in a wider chart.
pub fn Chart.conclusions(self, voter: Int) -> List<Vote> {
  claim every label: Text, value: Text, other: Int {
    has_ballot(result, label, value, other) == (other == voter and @says(label, value))
  }

  @entries.filter_map((_, entry) => Vote { label: entry.label, value: try entry.meaning, voter })
}

pub fn Chart.is_part_of(self, wider: Chart) -> Bool {
  claim result == @is_within(wider)

  @entries.all((_, entry) => if entry.meaning is some(value) {
    wider.means(entry.label, value)
  } else {
    true
  })
}

// Whether no label is known to translate its value.
pub fn Chart.keeps_spelling(self) -> Bool {
  claim result == @translates_nothing()

  @entries.all((_, entry) => entry.meaning is none or entry.is_same_spelling())
}
