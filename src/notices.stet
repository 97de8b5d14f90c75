// What the team is told: that a finding or a source has been opened, or is gone.
import bytes { Bytes }
import ./findings { Finding }
import ./origins { Digest, SourceId }
import ./pieces { PieceId }
import ./sources { Source }

pub type Event = opened | gone
pub type Subject = finding(Finding) | source(Source, element: Digest)
pub data Notice { number: Int, event: Event, subject: Subject }

pub Notice is Bytes {
  version = 2
  fn upgrade(take old: NoticeV1) -> Notice {
    Notice { number: old.number, event: old.event, subject: :finding(old.finding) }
  }
}

// A notice as it was saved before there were sources.
data NoticeV1 { number: Int, event: Event, finding: Finding }
pub NoticeV1 is Bytes

// Of the finding's piece, or of the source.
pub spec fn id_of(subject: Subject) -> Text {
  match subject {
    :finding(finding) => finding.piece
    :source(source, _) => source.id
  }
}

pub spec fn tells_of_finding(notices: [Notice], event: Event, piece: PieceId) -> Bool {
  any notice in notices {
    notice.event == event and notice.subject is :finding(finding) and finding.piece == piece
  }
}

pub spec fn tells_of_source(notices: [Notice], event: Event, id: SourceId) -> Bool {
  any notice in notices {
    notice.event == event and notice.subject is :source(source, _) and source.id == id
  }
}

// Returns a notice for each subject, numbered from above `last_number`.
pub fn announce(event: Event, take subjects: List<Subject>, last_number: Int) -> List<Notice> {
  claim result.size == (old subjects).size
  claim every at, notice in result {
    notice.number == last_number + at + 1
      and notice.event == event
      and notice.subject == (old subjects)[at]
  }

  var notices = List<Notice>()
  for subject in take subjects {
    notices.push(Notice { number: last_number + notices.size + 1, event, subject })
  }

  notices
}
