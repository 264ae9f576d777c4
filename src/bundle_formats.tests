// Bundles that earlier releases wrote have to stay readable.
import server/scenarios
import ./crew { import_into, log_in, with_ship }
import ./sample_bundles { bundle_with_files, first_bundle, first_content, signed }

with scenarios

test "a bundle in format 1 is read, and its posts keep their fingerprint" {
  with_ship(() => {
    radio = log_in("radio")
    expect import_into(radio, first_bundle()).int_at("appeared") == 1
    expect radio.post("/bundles/export", "").text_at("bundle.receipt.fingerprint")
      == "193de6d899ca25e9"
  })
}

test "a bundle in format 2 is read, and its request for a file that isn't here is ignored" {
  with_ship(() => {
    radio = log_in("radio")
    _ = (import_into(radio, first_bundle()), import_into(radio, bundle_with_files()))
    expect radio.get("/posts/shore-2/files/1").body == "abc"
    expect radio.get("/link").int_at("file_bytes_to_send") == 0
    expect radio.post("/bundles/export", "").text_at("bundle.receipt.fingerprint")
      == "fc7df0863e569ef0"
  })
}

fn with_checkpoint(fingerprint: Str) -> Text {
  checkpoints = `"checkpoints":[{"count":1,"fingerprint":"` + fingerprint + `"}],`
  signed(first_content().replace(`"receipt"`, checkpoints + `"receipt"`))
}

test "a bundle in format 1 may have checkpoints, which have to match" {
  with_ship(() => {
    radio = log_in("radio")
    _ = import_into(radio, first_bundle())
    expect import_into(radio, with_checkpoint("193de6d899ca25e9")).int_at("duplicates") == 1
    expect import_into(radio, with_checkpoint("0123456789abcdef")).text_at("error") == "diverged"
  })
}
