// The drive's version label. It's read after everything has been decided, and is only commented on.
import io
import system { FsError }
import ./catalog { Catalog }
import ./landing { Landing }
import ./manifests

// A longer file isn't a label, and mustn't be able to use up the memory.
const max_label_bytes = 4096

const byte_order_mark = "\u{feff}"

pub type Label = missing | unreadable(FsError) | says(Text)

// Trouble with the label mustn't stop the report, so this never fails.
pub fn read_label(top: io.Folder) -> Label fails nothing {
  bytes = top.read(manifests.label_path, max_label_bytes) catch e {
    return if e.reason is :missing { :missing } else { :unreadable(e.reason) }
  }

  :says(bytes.utf8_lossy().trim_prefix(byte_order_mark).trim())
}

// Sets what a label says beside what the survey found. It may name a lineup or a pack.
pub fn remark(text: Str, catalog: Catalog, landings: [Landing], is_up_to_date: Bool) -> Text {
  version = catalog.lineup.version
  if text == version {
    return if is_up_to_date {
      "the survey agrees"
    } else {
      "WRONG: the drive lacks some of that lineup"
    }
  }

  if is_up_to_date { return "WRONG: the drive has the whole {version} lineup" }
  at = catalog.packs.find_where(pack => pack.name == text) else return "this month's is {version}"
  match landings[at].verdict {
    :partial => "WRONG: that pack only partly landed"
    :absent => "WRONG: that pack didn't land"
    :landed | :superseded => "this month's is {version}"
  }
}
