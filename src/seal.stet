// A bundle as a file. It's signed with the key that the two sides share, since a post that was
// damaged or forged on the way could never be taken back.
import codec
import error
import json { Json, RawJson }
import keys { Key, Keys }
import settings
import ./bundle { Bundle }

const min_key_bytes = 16

// The signature is of the format's `prefix`, and then the exact bytes of `bundle`.
data Envelope is Json { format: Int, signature: Text, bundle: RawJson }

// A release from before files reads only format 1, and skips the fields that it doesn't know.
fn format_for(bundle: Bundle) -> Int {
  if bundle.posts.any(post => not post.files.is_empty()) { 2 } else { 1 }
}

// This keeps that release from taking a bundle whose 2 was changed to a 1 on the way.
fn prefix(format: Int) -> Text {
  if format == 1 { "" } else { "format {format} " }
}

pub fn check_key() {
  if Keys.get_signing_key("BUNDLE_KEY") is some(key) and keys.has_min_size(key, min_key_bytes) {
    return
  }

  fail settings.invalid(
    "BUNDLE_KEY",
    "set it to a secret of 16 bytes or more, the same on both sides",
  )
}

fn shared_key() -> Key {
  Keys.get_signing_key("BUNDLE_KEY") else panic("main checks the key")
}

pub fn seal(bundle: Bundle) -> Text {
  content = json.encode_raw(bundle)
  format = format_for(bundle)
  signed = keys.sign_chunks(shared_key(), writer => {
    writer.add(prefix(format))
    writer.add(content.text())
  }) catch _ {
    fail error.unavailable("the bundle couldn't be signed")
  }

  signature = signed else panic("main checks the key")
  json.encode(Envelope { format, signature: codec.hex(signature), bundle: content })
}

pub fn open(file: [u8]) -> Bundle {
  envelope = json.decode<Envelope>(file) catch _ { fail not_a_bundle() }
  if envelope.format is not 1 | 2 {
    fail error.bad_request("this release can't read that bundle's format", code: "unknown_format")
  }

  signature = codec.from_hex(envelope.signature) else fail not_a_bundle()
  verified = keys.verify_chunks(shared_key(), writer => {
    writer.add(prefix(envelope.format))
    writer.add(envelope.bundle.text())
    [signature]
  }) catch _ {
    fail error.unavailable("the bundle's signature couldn't be checked")
  }

  if verified is none {
    fail error.bad_request("the bundle is damaged, or has another key", code: "bad_signature")
  }

  // allow(mass-assignment): The other side signed these posts, and they are stored as it wrote them.
  envelope.bundle.decode<Bundle>() catch _ { fail not_a_bundle() }
}

fn not_a_bundle() -> error.Error {
  error.bad_request("this isn't a whole bundle", code: "not_a_bundle")
}
