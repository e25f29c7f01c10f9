// The record of what has been spent, so that a restart doesn't get a new allowance. Nothing else is
// saved, since the gateway's feed can be read again.
part proofs/ledger

import io
import json { Json }

import ./unit { Request }

// The file has one of these on each line.
type Entry = charged(Request) | refunded(Request)

Entry is Json { is_saved = true }

pub type Ledger { file: Path }

pub data Damaged { line_number: Int }

Damaged is Shown {
  fn text(self) -> LogLine { "line {@line_number} of the ledger is damaged" }
}

// Returns the ledger in this folder, and the requests that it has paid for. The caller has to hold
// the folder's lock.
pub fn open(folder: Path) -> (Ledger, List<Request>) {
  claim if succeeds {
    any io.File.read_all(_) returned contents { result.1 == replay(contents).0 }
  }

  // New entries go in the file that was read.
  claim if succeeds {
    every io.open_appender(path) returned _ { path == result.0.file }
  }

  // What wasn't replayed is cut off, and nothing else is.
  claim if succeeds { io.Appender.cut_to returned _ }
  claim before io.Appender.cut_to(_, size) { last replay returned (_, whole) and size == whole }

  file: Path = "{folder}/ledger.jsonl"
  var appender = io.open_appender(file)
  (paid, whole_size) = replay(appender.file.read_all())
  appender.cut_to(whole_size)
  appender.sync()
  (Ledger { file }, paid)
}

pub fn Ledger.charge(self, request: Request) {
  claim if succeeds { has_appended(@file, :charged(request)) }
  claim before io.append_lines(_, added, _, _) { is_line_for(added, :charged(request)) }
  claim io.append_lines.calls.size <= 1

  @record(:charged(request))
}

pub fn Ledger.refund(self, request: Request) {
  claim if succeeds { has_appended(@file, :refunded(request)) }
  claim before io.append_lines(_, added, _, _) { is_line_for(added, :refunded(request)) }
  claim io.append_lines.calls.size <= 1

  @record(:refunded(request))
}

spec fn is_line_for(added: [u8], entry: Entry) -> Bool {
  added.last() == '\n' and json.spells(added[..added.size - 1], entry)
}

spec fn has_appended(file: Path, entry: Entry) -> Bool {
  any io.append_lines(path, added, _, _) returned _ { path == file and is_line_for(added, entry) }
}

// The entry is on the disk when this returns, even if the worker is stopping.
fn Ledger.record(self, entry: Entry) {
  as_cleanup(() => io.append_lines(@file, "{json.encode(entry)}\n"))
}

// Whether a file has a whole line for each of these entries, and then at most part of another.
spec fn records(contents: [u8], entries: [Entry]) -> Bool {
  lines = contents.parts('\n')
  lines.size == entries.size + 1 and every i, entry in entries { json.spells(lines[i], entry) }
}

spec fn has_no_torn_line(contents: [u8]) -> Bool { contents.is_empty() or contents.last() == '\n' }

// What `record` appends to a file of whole lines adds its entry, and disturbs no other.
pub proof fn a_line_adds_its_entry(contents: [u8], entries: [Entry], added: [u8], entry: Entry) {
  require records(contents, entries), has_no_torn_line(contents), is_line_for(added, entry)
  claim records(contents + added, entries + [entry]) and has_no_torn_line(contents + added)

  spec line = added[..added.size - 1]
  line_follows(contents, line)
}

spec fn balance(entries: [Entry]) -> Int {
  entries.sum(entry => match entry {
    :charged(request) => request.pieces
    :refunded(request) => -request.pieces
  })
}

// Returns the requests that were charged and not refunded, and the size of the whole entries.
fn replay(contents: [u8]) -> (List<Request>, Size) {
  // However a crash has torn the end, it gives back all that was charged and not refunded.
  claim every written: List<Entry> {
    if succeeds and records(contents, written) {
      result.0.sum(request => request.pieces) == balance(written)
    }
  }

  // What's left after the cut has the same entries, and is ready for another.
  claim every written: List<Entry> {
    if succeeds and records(contents, written) {
      records(contents[..result.1], written) and has_no_torn_line(contents[..result.1])
    }
  }

  (entries, size) = read_entries(contents)
  (still_paid(entries), size)
}

// A crash may have torn the last line. It's safe to drop: a request isn't sent until its charge is
// on the disk, and a lost refund only leaves less to spend.
fn read_entries(contents: [u8]) -> (List<Entry>, Size) {
  spec lines = contents.parts('\n')

  // A whole line is never dropped or misread.
  claim if succeeds {
    every i in 0..lines.size - 1 {
      every entry: Entry {
        if json.spells(lines[i], entry) { result.0.get(i) == entry }
      }
    }
  }

  claim every written: List<Entry> {
    if records(contents, written) { succeeds and result.0 == written }
  }

  claim if succeeds {
    result.0.size < lines.size
      and result.1 <= contents.size
      and contents[..result.1].parts('\n') == lines[..result.0.size] + [[]]
      and has_no_torn_line(contents[..result.1])
  }

  var entries = List<Entry>(), size = 0
  while contents[size..].cut('\n') is (line, some(rest)) {
    invariant entries.size < lines.size and contents[size..].parts('\n') == lines[entries.size..]
    invariant contents[..size].parts('\n') == lines[..entries.size] + [[]]
      and has_no_torn_line(contents[..size])
    invariant every i, got in entries {
      every entry: Entry {
        if json.spells(lines[i], entry) { got == entry }
      }
    }

    entry = json.decode<Entry>(line) catch _ {
      if rest.is_empty() { break }
      fail Damaged { line_number: entries.size + 1 }
    }

    proof line_follows(contents[..size], line)
    prove contents[..size + line.size + 1] == contents[..size] + line + ['\n']
    entries.push(entry)
    size += line.size + 1
  }

  (entries, size)
}

fn still_paid(entries: [Entry]) -> List<Request> {
  claim if succeeds { result.sum(request => request.pieces) == balance(entries) }
  claim if succeeds {
    every request: Request {
      result.count_of(request)
        == entries.count_of(:charged(request)) - entries.count_of(:refunded(request))
    }
  }

  // It refuses only a refund that has no charge.
  claim if fails {
    any i, entry in entries {
      entry is :refunded(request)
        and entries[..i].count_of(:charged(request)) <= entries[..i].count_of(entry)
    }
  }

  var paid = List<Request>()
  for i, entry in entries {
    match entry {
      :charged(request) => paid.push(request)
      :refunded(request) => {
        index = paid.find_last_where(each => each == request)
          else fail Damaged { line_number: i + 1 }
        _ = paid.remove(index)
      }
    }
  }

  paid
}
