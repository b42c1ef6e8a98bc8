import ./samples { Sample, noon }
import ./surveys { survey_of }

test "each step has a line, with its reasons" {
  var sample = Sample()
  sample.add("docs/a\nb.txt", 0o644)
  sample.add("docs/go", 0o755, :script)
  sample.add_many("docs/open", 2, 0o644)
  sample.add_many("docs/shut", 2, 0o600)
  sample.chmod("777", "docs", noon, limit: 2)
  lines = survey_of(sample).script("/srv/ann's", ["A summary.", ""]).lines().map(line => Text(line))
  expect lines[..5] == ["#!/bin/sh", "# A summary.", "#", "", `top='/srv/ann\0047s'`]
  expect lines.last_items(4) == [
    "doubtful folder 0777 0700 1 'docs'  # or 0755; folder, shared like 2/5 of its owner's nearest entries",
    `doubtful file   0777 0600 2 'docs/a\0012b.txt'  # or 0644; like 2/4 plain files beside it`,
    "",
    `exit "$skipped"`,
  ]
}
