// The files that members have uploaded on this side. An upload's id is the label of its contents.
import server/store
import ./file { File }

const lifetime = 24h

// The owner is a member's name, which is never freed or changed.
pub data Upload { owner: Text, file: File, expires: Moment }

pub data UploadIndexes { expires: store.Due }

pub UploadIndexes is store.Indexes<Text, Upload> {
  fn add_keys(edit self, _id: Text, upload: Upload) { @expires.add(upload.expires) }
}

pub type Uploads {
  pub readonly rows: store.Table<Text, Upload, store.InMemory, UploadIndexes> = store.Table(),
}

pub Uploads is store.Tables

pub fn Uploads.new() -> Uploads { Uploads {} }

pub fn Uploads.add(edit self, id: Str, owner: Str, file: File, now: Moment) {
  @rows.insert(id, Upload { owner, file, expires: now + lifetime })
}

pub fn Uploads.remove(edit self, id: Str) { @rows.remove(id) }
