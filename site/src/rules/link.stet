// What follows the # of a link. That part of an address never reaches a server.
import codec
import crc
import json { Json }
import ./plan { Design }
import ./shelf { MyBay, Name, Par }

// Links outlast a release, so this counts as a saved type.
pub data SharedBay { name: Name, design: Design, par: Par }
pub SharedBay is Json { is_saved = true }

// A draft can't be shared.
pub fn link_to(bay: MyBay) -> Text? {
  claim (result is none) == (bay.par() is none)
  claim if result is some(link) and bay.par() is some(par) {
    read_link(link) == SharedBay { name: bay.name, design: bay.design, par }
  }

  seal(json.encode(SharedBay { name: bay.name, design: bay.design, par: try bay.par() }))
}

pub fn read_link(link: Str) -> SharedBay? { json.try_decode<SharedBay>(try unseal(link)) }

// Without the checksum, one mistyped letter could give another bay with this one's par.
fn seal(text: Str) -> Text {
  claim unseal(result) == text

  var bytes = List<u8>()
  bytes.put_be32(crc.crc32(0, text))
  bytes.extend(text)
  "bay=" + codec.base64_url(bytes)
}

fn unseal(link: Str) -> Text? {
  bytes = try codec.from_base64_exact(try link.strip_prefix("bay="), codec.base64_url_safe)
  checksum = try bytes.be32(0)
  if checksum == crc.crc32(0, bytes[4..]) { try bytes[4..].utf8() } else { none }
}
