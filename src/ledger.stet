// The record of what has been spent, so that a restart doesn't get a new allowance. Nothing else is
// saved, since the gateway's feed can be read again.
import io
import json { Json }

import ./unit { Request }

// The file has one of these on each line.
type Entry = charged(Request) | refunded(Request)

Entry is Json { is_saved = true }

pub type Ledger { file: Path }

pub data Damaged { line_number: Int }

Damaged is Shown {
  fn text(self) -> LogLine { "line {@line_number} of the ledger is damaged" }
}

// Returns the ledger in this folder, and the requests that it has paid for. The caller has to hold
// the folder's lock.
pub fn open(folder: Path) -> (Ledger, List<Request>) {
  file: Path = "{folder}/ledger.jsonl"
  var appender = io.open_appender(file)
  (paid, whole_size) = replay(appender.file.read_all())
  appender.cut_to(whole_size)
  appender.sync()
  (Ledger { file }, paid)
}

pub fn Ledger.charge(self, request: Request) { @record(:charged(request)) }

pub fn Ledger.refund(self, request: Request) { @record(:refunded(request)) }

// The entry is on the disk when this returns, even if the worker is stopping.
fn Ledger.record(self, entry: Entry) {
  as_cleanup(() => io.append_lines(@file, "{json.encode(entry)}\n"))
}

// Returns the requests that were charged and not refunded, and the size of the whole entries.
//
// A crash may have torn the last line. It's safe to drop: a request isn't sent until its charge is
// on the disk, and a lost refund only leaves less to spend.
fn replay(contents: [u8]) -> (List<Request>, Size) {
  var paid = List<Request>(), size = 0, line_number = 0
  while contents[size..].cut('\n') is (line, some(rest)) {
    line_number += 1
    entry = json.decode<Entry>(line) catch _ {
      if rest.is_empty() { break }
      fail Damaged { line_number }
    }

    match entry {
      :charged(request) => paid.push(request)
      :refunded(request) => {
        index = paid.find_last_where(each => each == request) else fail Damaged { line_number }
        _ = paid.remove(index)
      }
    }

    size += line.size + 1
  }

  (paid, size)
}
