// The drive's version label. It's read after everything has been decided, and is only commented on.
import io
import system { FsError }
import ./catalog { Catalog }
import ./landing { Landing }
import ./manifests { Pack }

// A longer file isn't a label, and mustn't be able to use up the memory.
const max_label_bytes = 4096

const byte_order_mark = "\u{feff}"

pub type Label = missing | unreadable(FsError) | says(Text)

// Trouble with the label mustn't stop the report, so this never fails.
pub fn read_label(top: io.Folder) -> Label fails nothing {
  bytes = top.read(manifests.label_path, max_label_bytes) catch e {
    return if e.reason is :missing { :missing } else { :unreadable(e.reason) }
  }

  :says(bytes.utf8_lossy().trim_prefix(byte_order_mark).trim())
}

// What a drive that has the whole lineup may be labeled: the lineup's version, or the name of a
// pack that landed, if no pack of a later date left a trace.
spec fn is_right_label(text: Str, catalog: Catalog, landings: [Landing]) -> Bool {
  text == catalog.lineup.version or any at, pack in catalog.packs {
    pack.name == text
      and landings[at].verdict == :landed
      and every other_at, other in catalog.packs {
        if other.released > pack.released { landings[other_at].verdict == :absent }
      }
  }
}

// What the survey found, as far as the label is concerned.
pub data Standing { has_lineup: Bool, has_withdrawn: Bool = false }

// Sets what a label says beside what the survey found. It may name a lineup or a pack.
pub fn remark(text: Str, catalog: Catalog, landings: [Landing], standing: Standing) -> Text {
  claim if landings.size == catalog.packs.size {
    (result == "the survey agrees")
      == (standing.has_lineup
        and not standing.has_withdrawn
        and is_right_label(text, catalog, landings))
  }

  version = catalog.lineup.version
  if standing.has_lineup {
    if text != version and not names_last_landed(text, catalog.packs, landings) {
      return "WRONG: the drive has the whole {version} lineup"
    }

    return if standing.has_withdrawn {
      "WRONG: withdrawn titles are still aboard"
    } else {
      "the survey agrees"
    }
  }

  if text == version { return "WRONG: the drive lacks some of that lineup" }
  at = catalog.packs.find_where(pack => pack.name == text) else return "this month's is {version}"
  match landings[at].verdict {
    :partial => "WRONG: that pack only partly landed"
    :absent => "WRONG: that pack didn't land"
    :landed | :superseded => "this month's is {version}"
  }
}

fn names_last_landed(text: Str, packs: [Pack], landings: [Landing]) -> Bool {
  for at, pack in packs {
    if pack.name == text
        and landings[at].verdict == :landed
        and not is_followed(pack, packs, landings) {
      return true
    }
  }

  false
}

// Whether a pack of a later date left a trace.
fn is_followed(pack: Pack, packs: [Pack], landings: [Landing]) -> Bool {
  for at, other in packs {
    if other.released > pack.released and landings[at].verdict != :absent { return true }
  }

  false
}
