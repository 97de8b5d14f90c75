// The editions of a small portal's pages, whole or spoiled. The checker finds a fault in what's
// pale.
import ../samples { page_json, withdrawn_json }

pub type Address = a | b | c
pub type Shade = dark | pale

// A page with no footer is withdrawn.
pub data Release { address: Address, edition: Int where 0 <= it <= 3, body: Shade, footer: Shade? }

// Returns its pieces' id attributes, each of which stands for all of that piece's content.
pub fn Release.pieces(self) -> List<Text> {
  if @footer is some(shade) { ["{@address}-{@body}", "{shade}"] } else { [] }
}

pub fn Release.json(self) -> Text {
  [main_id, footer_id] = @pieces() else return withdrawn_json("/{@address}", @edition)
  page_json("/{@address}", @edition, "<main id={main_id}><footer id={footer_id}/></main>")
}

// The ways to have a file rejected, and whether it still says which edition of which page it is.
pub table Flaw   | names_edition: Bool {
  wrong_type     | true
  unknown_name   | true
  repeated_name  | true
  repeated_url   | true
  bad_root       | true
  other_url      | false
  other_edition  | false
  quoted_edition | false
  cut_short      | false
  too_deep       | false
}

pub fn Release.spoiled(self, flaw: Flaw) -> Text {
  page = @json()
  with_member = "{page.trim_suffix("}")},MEMBER}"
  match flaw {
    :wrong_type => with_member.replace("MEMBER", `"settings":{"version":7}`)
    :unknown_name => with_member.replace("MEMBER", `"author":"Ada"`)
    :repeated_name => with_member.replace("MEMBER", `"settings":{"css":"a","css":"b"}`)
    :repeated_url => with_member.replace("MEMBER", "\"url\":\"/{@address}\"")
    :bad_root => "\{\"root\":[],\"url\":\"/{@address}\",\"edition\":{@edition}}"
    :other_url => with_member.replace("MEMBER", `"url":"/elsewhere"`)
    :other_edition => with_member.replace("MEMBER", `"edition":9`)
    :quoted_edition => page.replace("\"edition\":{@edition}", "\"edition\":\"{@edition}\"")
    :cut_short => page.trim_suffix("}")
    :too_deep => with_member.replace("MEMBER", `"settings":` + "[".repeat(2001) + "]".repeat(2001))
  }
}
