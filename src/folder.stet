// The release folder. Each released lot is one file in it, which appears whole or not at all.
import io
import json { Json }
import ./inspection { Count, Inspection, Outcome }
import ./lots { Release }

// The first line of a lot's file. The results follow it, one to a line.
pub data Header is Json {
  lot: Count,
  input: Text,
  records: Count,
  records_sha256: Text,
  plan_sha256: Text,
  seed: Int,
  fast_command: Text,
  reference_command: Text,
  inspection: Inspection,
  outcome: Outcome,
  next_inspection: Inspection,
}

pub type Folder { path: Path }

pub fn Folder.open(path: Path) -> Folder {
  io.make_folders(path)
  Folder { path }
}

pub fn lot_file(lot: Count) -> Text { "lot-{lot.zero_pad(6)}.jsonl" }

pub fn Folder.publish(self, header: Header, release: Release) {
  var text = "{json.encode(header)}\n"
  for row in release.rows { text.add("{json.encode(row)}\n") }
  io.save_new("{@path}/{lot_file(header.lot)}", text)
}
