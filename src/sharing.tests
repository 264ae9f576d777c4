import server/scenarios { anonymous }
import ./crew { log_in, send_file, with_ship }

with scenarios

const abc_sha256 = "ba7816bf8f01cfea414140de5dae2223b00361a396177a9cb410ff61f20015ad"

test "an upload needs a member, 1 to 5,000,000 bytes and a plain name" {
  with_ship(() => {
    radio = log_in("radio")
    added = send_file(radio, "abc")
    expect added.status() == 201 and added.text_at("name") == "cast14.csv"
    expect added.int_at("size") == 3 and added.text_at("sha256") == abc_sha256
    expect send_file(anonymous(), "abc").status() == 401
    for (size, status) in [(0, 400), (5_000_000, 201), (5_000_001, 413)] {
      expect send_file(radio, List.filled(size, u8(7))).status() == status
    }

    for name in ["", "../x", `a\b`, "a\nb", "a\u{7f}", "a\u{85}", "é".repeat(101)] {
      expect send_file(radio, "abc", name).status() == 400
    }

    for query in ["", "?name=%ff"] { expect radio.post("/files{query}", "abc").status() == 400 }
    expect send_file(radio, "abc", "é".repeat(100)).text_at("name") == "é".repeat(100)
  })
}
