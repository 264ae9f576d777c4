// Bundles from the shore that are written by hand, for scenes that run only the ship.
import codec
import sha256
import ./crew { voyage_key }

// A bundle from the shore in format 1, written out so that a change to the format is noticed.
pub fn first_bundle() -> Text { signed(first_content()) }

pub fn first_content(post_count: Int = 1) -> Text {
  posts = List.filled_by(post_count, i => {
    `{"id":"shore-`
      + "{i + 1}"
      + `","seen":0,"held":[],"subject":{"title":"Weather"},`
      + `"author":"bo","written_at":"2027-03-01T08:00:00Z","text":"Gale"}`
  })

  receipt = `{"shown":0,"heard_of":0,"wanted":[],"fingerprint":"","newest_imported":0}`
  `{"from":"shore","number":1,"sent":`
    + "{post_count}"
    + `,"posts":[`
    + posts.join(",")
    + `],"receipt":`
    + receipt
    + `}`
}

pub fn signed(content: Str, format: Str = "1", prefix: Str = "") -> Text {
  signature = codec.hex(sha256.hmac_bytes(voyage_key, prefix + content))
  `{"format":` + format + `,"signature":"` + signature + `","bundle":` + content + `}`
}

// The bundle after `first_bundle`, in format 2. It has the bytes of the first of its two files.
pub fn bundle_with_files() -> Text {
  abc = `"size":3,"sha256":"ba7816bf8f01cfea414140de5dae2223b00361a396177a9cb410ff61f20015ad"`
  content = `{"from":"shore","number":2,"sent":2,"posts":[{"id":"shore-2","seen":0,"held":[],`
    + `"subject":{"title":"Casts"},"author":"bo","written_at":"2027-03-01T08:00:00Z","text":"Two",`
    + `"files":[{"name":"a.csv",ABC},{"name":"b.csv","size":50001,"sha256":"00"}]}],`
    + `"receipt":{"shown":0,"heard_of":0,"wanted":[],"fingerprint":"","newest_imported":0},`
    + `"pieces":[{"file":{"number":2,"position":1,ABC},"first":1,"bytes":"YWJj"}],`
    + `"requests":[{"file":{"number":9,"position":1,ABC},"through":3,`
    + `"missing":[{"first":2,"last":3}]}],"request_list":"full"}`
  signed(content.replace("ABC", abc), format: "2", prefix: "format 2 ")
}
