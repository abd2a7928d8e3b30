// Writes a ZIP archive without compressing it, which is all that a small Word file needs.
import crc

pub data Entry { name: Text, text: Text }

const entry_signature = 0x04034b50
const listing_signature = 0x02014b50
const end_signature = 0x06054b50
const zip_version = 20
const first_day_of_1980 = 0x21

pub fn write_zip(entries: [Entry]) -> List<u8> {
  var out = List<u8>(), directory = List<u8>()
  for entry in entries {
    put_listing(edit directory, entry, out.size)
    out.put_le32(entry_signature)
    put_description(edit out, entry)
    out.extend(entry.name)
    out.extend(entry.text)
  }

  directory_offset = out.size
  out.extend(directory)
  out.put_le32(end_signature)
  out.put_le32(0)                  // The archive and its directory are both on disk 0.
  out.put_le16(u16(entries.size))  // This many entries are on this disk, and then in all.
  out.put_le16(u16(entries.size))
  out.put_le32(u32(directory.size))
  out.put_le32(u32(directory_offset))
  out.put_le16(0)  // There's no comment.
  out
}

fn put_listing(edit out: List<u8>, entry: Entry, offset: Int) {
  out.put_le32(listing_signature)
  out.put_le16(zip_version)
  put_description(edit out, entry)
  out.grow_by(10, 0)  // There's no comment, disk number or attribute.
  out.put_le32(u32(offset))
  out.extend(entry.name)
}

// This part is the same before an entry and in the directory.
fn put_description(edit out: List<u8>, entry: Entry) {
  out.put_le16(zip_version)
  out.grow_by(6, 0)  // There's no flag, compression or time of day.
  out.put_le16(first_day_of_1980)
  out.put_le32(crc.crc32(0, entry.text))
  out.put_le32(u32(entry.text.size))  // The size as it's stored, and then the size unpacked.
  out.put_le32(u32(entry.text.size))
  out.put_le16(u16(entry.name.size))
  out.put_le16(0)  // There's no extra field.
}
