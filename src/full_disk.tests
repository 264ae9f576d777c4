// The ship's disk fills up or fails during an import.
import server/scenarios { kill, power_loss, send_sigterm, set_disk_fault, start, wait }
import ./crew { import_into, log_in, open_thread, with_ship }
import ./sample_bundles { first_bundle, first_content, signed }

with scenarios

// It takes two changes to show all of this bundle's posts.
fn long_bundle() -> Text { signed(first_content(post_count: 1_001)) }

test "the board starts on a disk that filled up during an import, and the next import finishes it" {
  with_ship(() => {
    radio = log_in("radio")
    set_disk_fault(:error_after(1))
    expect import_into(radio, long_bundle()).end is not :status(200)
    power_loss()
    set_disk_fault(:full)
    start([])
    expect radio.get("/link").int_at("held") == 1
    expect radio.get("/threads").text_at("threads.0.id") == "shore-1000"

    set_disk_fault(:ok)
    wait(1m)
    expect import_into(radio, first_bundle()).int_at("appeared") == 1
  })
}

test "however it stopped, the board can be read after a start on a full disk" {
  set_time_limit(120s)
  with_ship(() => {
    radio = log_in("radio")
    ice = open_thread(radio, "Ice")
    set_disk_fault(each(:ok, :full, :error, :error_after(1)))
    _ = import_into(radio, long_bundle())
    match each(0..3) {
      0 => send_sigterm()
      1 => kill()
      else => power_loss()
    }

    set_disk_fault(:full, optional: true)
    start(["OPERATOR_NAME={each("radio", "relief")}"])
    expect radio.get("/threads/{ice}").text_at("title") == "Ice"
  })
}
