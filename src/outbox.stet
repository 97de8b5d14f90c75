// Delivers notices to the team.
import file_changes
import io
import json
import printf
import tasks
import ./notices { Notice }

fn notices_folder(top: Path) -> Path { "{top}/notices" }

// A notice's number is its file's name, so delivering it again after a crash makes no second one.
fn file_name(number: Int) -> Text { "{number.zero_pad(8)}.json" }

// Of the notices that the team hasn't removed yet.
pub fn highest_number(top: Path) -> Int? {
  names = io.list_names(notices_folder(top)) catch io.Error { reason: :missing, .. } { return none }
  numbers = names.filter_map(name => {
    number = try name.trim_suffix(".json").to_int()
    if name == file_name(number) { number } else { none }
  })

  numbers.max()
}

// Returns how many it delivered, from the first. A stop takes effect between two batches, since
// nothing tells which files of an interrupted one have appeared, once the team has removed them.
pub fn deliver(top: Path, notices: [Notice], batch_size: Size) -> Size {
  require batch_size > 0

  claim if succeeds { result <= notices.size }

  // Only a stop leaves any for later.
  claim if succeeds { result == notices.size or is_stopping returned true }

  folder = io.Folder.open_or_create(notices_folder(top))
  var count = 0
  while count < notices.size and not is_stopping() {
    batch = notices[count..].first_items(batch_size)
    tasks.uncanceled(forever, () => save_files(folder, batch))
    count += batch.size
  }

  for notice in notices[..count] { Console.print(printf.replace_control_chars(summary(notice))) }
  count
}

// This is for the claim above, which can't name the library's function.
fn is_stopping() -> Bool { tasks.is_canceled() }

fn save_files(folder: io.Folder, notices: [Notice]) {
  file_changes.save_many(
    (edit batch) => for notice in notices {
      batch.stage(
        folder,
        file_name(notice.number),
        file_changes.SaveOptions { mode: 0o666 },
        add => add(file_content(notice) + "\n"),
      )
    }
  )
}

fn file_content(notice: Notice) -> Text {
  heading = json.object().put("number", notice.number).put("event", notice.event.name)
  match notice.subject {
    :finding(finding) => heading.put("finding", finding).finish()
    :source(source, _) => heading.put("source", source).finish()
  }
}

fn summary(notice: Notice) -> Text {
  heading = "{notice.number} {notice.event}"
  match (notice.subject, notice.event) {
    (:finding(finding), :gone) => "{heading}: {finding.name}"
    (:finding(finding), :opened) => {
      rules = Set.of(finding.faults.map(fault => fault.rule)).keys().join(", ")
      "{heading}: {finding.name}: {rules} on {counted(finding.pages)}"
    }
    (:source(source, _), :gone) => "{heading}: {source.name}: {source.rule}"
    (:source(source, _), :opened) => {
      "{heading}: {source.name}: {source.rule} on {counted(source.pages)}"
    }
  }
}

fn counted(pages: [Text]) -> Text { pages.size.with_noun("page", "pages") }
