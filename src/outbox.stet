// Delivers notices to the team.
import file_changes
import io
import json
import printf
import ./findings { Notice }

// A notice's number is its file's name, so delivering it again after a crash makes no second one.
pub fn deliver(top: Path, notices: [Notice]) {
  folder = io.Folder.open_or_create("{top}/notices")
  file_changes.save_many(
    (edit batch) => for notice in notices {
      name = "{notice.number.zero_pad(8)}.json"
      batch.stage(
        folder,
        name,
        file_changes.SaveOptions { mode: 0o666 },
        add => add(json.encode(notice) + "\n"),
      )
    }
  )

  for notice in notices { Console.print(printf.replace_control_chars(summary(notice))) }
}

fn summary(notice: Notice) -> Text {
  finding = notice.finding
  heading = "{notice.number} {notice.event}: {finding.name}"
  match notice.event {
    :gone => heading
    :opened => {
      rules = Set.of(finding.faults.map(fault => fault.rule)).keys().join(", ")
      "{heading}: {rules} on {finding.pages.size.with_noun("page", "pages")}"
    }
  }
}
