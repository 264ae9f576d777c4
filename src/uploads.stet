// The files that members have uploaded on this side. An upload's id is the label of its contents.
import server/store
import ./file { File, Position, max_per_post }
import ./post { Number }

const lifetime = 24h

// A post's number, and a position among its files.
pub type Slot = (Int, Int)

// The owner is a member's name, which is never freed or changed. An upload that has a slot is
// attached, and doesn't expire.
pub data Upload { owner: Text, file: File, expires: Moment, slot: Slot? = none }

pub data UploadIndexes { expires: store.Due, by_slot: store.Index<Slot> }

pub UploadIndexes is store.Indexes<Text, Upload> {
  fn add_keys(edit self, _id: Text, upload: Upload) {
    if upload.slot is some(slot) { @by_slot.add_unique(slot) } else { @expires.add(upload.expires) }
  }
}

pub type Uploads {
  pub readonly rows: store.Table<Text, Upload, store.InMemory, UploadIndexes> = store.Table(),
}

pub Uploads is store.Tables

pub fn Uploads.new() -> Uploads { Uploads {} }

pub fn Uploads.add(edit self, id: Str, owner: Str, file: File, now: Moment) {
  @rows.insert(id, Upload { owner, file, expires: now + lifetime })
}

pub fn Uploads.remove(edit self, id: Str) { @rows.remove(id) }

pub data NotAttachable {}

pub spec fn Uploads.are_attachable(self, author: Str, ids: [Text]) -> Bool {
  ids.size <= 5 and every i, id in ids {
    @rows.row(id) is some(upload)
      and upload.owner == author
      and upload.slot is none
      and every j in 0..i { ids[j] != id }
  }
}

pub spec fn Uploads.have_files(self, ids: [Text], files: [File]) -> Bool {
  files.size == ids.size and every i, id in ids { @rows.row(id)?.file == files[i] }
}

// Returns the files of these uploads, if the author may attach them all to one post.
pub fn Uploads.files_for(self, author: Str, ids: [Text]) -> List<File> {
  claim succeeds == @are_attachable(author, ids)
  claim if succeeds { @have_files(ids, result) }

  if ids.size > max_per_post { fail NotAttachable {} }
  var files = List<File>()
  for at, id in ids {
    upload = @rows.get(id) else fail NotAttachable {}
    if upload.owner != author or upload.slot is not none or ids[..at].has(id) {
      fail NotAttachable {}
    }

    files.push(upload.file)
  }

  files
}

pub fn Uploads.attach(edit self, ids: [Text], number: Number) {
  for at, id in ids {
    is_found = @rows.update(id, upload => { upload.slot = (number, at + 1) })
    if not is_found { panic("`files_for` has found them all") }
  }
}

// Returns the id of the upload behind a file of one of this side's posts.
pub fn Uploads.id_at(self, number: Number, position: Position) -> Text {
  (id, _) = @rows.find(it => it.by_slot, (number, position)) else panic("a post keeps its uploads")
  id
}
