// The folder of saved designs and voyages. A file is replaced whole or not at all, and ends in a
// checksum, so one that's damaged is refused and never played.
import bytes
import crc
import io
import ./company { Company }
import ./design { Design }

// A voyage is saved with its whole company, so loading one can never pay for a crossing twice.
pub table Kind | extension: Str {
  design       | ".design"
  voyage       | ".voyage"
}

pub data Entry { kind: Kind, name: Text }

pub data Damaged {}

Damaged is Shown {
  fn text(self) -> LogLine { "the file is damaged, or isn't one of this game's" }
}

pub data Shelf { folder: Path }

fn Shelf.path_of(self, entry: Entry) -> Path {
  file_name = entry.name + entry.kind.extension
  "{@folder}/{file_name}"
}

pub fn Shelf.has(self, entry: Entry) -> Bool { io.exists(@path_of(entry)) }

// The designs and then the voyages, each sorted by name.
pub fn Shelf.entries(self) -> List<Entry> {
  file_names = io.list_names(@folder)
  Kind.all.flat_map(kind => {
    file_names.filter_map(file_name => Entry {
      kind,
      name: try file_name.strip_suffix(kind.extension),
    })
  })
}

pub fn Shelf.save_design(self, name: Str, design: Design) {
  io.save(@path_of(Entry { kind: :design, name }), sealed(bytes.encode(design)))
}

pub fn Shelf.load_design(self, name: Str) -> Design {
  contents = io.read(@path_of(Entry { kind: :design, name }))
  bytes.try_decode<Design>(unsealed(contents)) else fail Damaged {}
}

pub fn Shelf.save_voyage(self, name: Str, company: Company) {
  io.save(@path_of(Entry { kind: :voyage, name }), sealed(bytes.encode(company)))
}

pub fn Shelf.load_voyage(self, name: Str) -> Company {
  decode_company(io.read(@path_of(Entry { kind: :voyage, name })))
}

// Keeps the game in progress, for the next run to resume.
pub fn Shelf.keep(self, company: Company) {
  io.save("{@folder}/game", sealed(bytes.encode(company)))
}

pub fn Shelf.resume(self) -> Company {
  contents = io.read("{@folder}/game") catch io.Error { reason: :missing, .. } {
    return Company.new()
  }

  decode_company(contents)
}

fn decode_company(contents: [u8]) -> Company {
  bytes.try_decode<Company>(unsealed(contents)) else fail Damaged {}
}

fn sealed(take contents: List<u8>) -> List<u8> {
  contents.put_le32(crc.crc32(0, contents))
  contents
}

fn unsealed(file: [u8]) -> [u8] {
  end = file.size - 4
  checksum = file.le32(end) else fail Damaged {}
  if checksum != crc.crc32(0, file[..end]) { fail Damaged {} }
  file[..end]
}
