// A post, as both sides know it. Nothing in one changes once it's written.
import codec
import json { Json }
import sha256
import ./file { File, FileId, max_per_post }
import ./spans { Span }

pub type Side = ship | shore

pub fn Side.other(self) -> Side {
  claim result != self

  match self {
    :ship => :shore
    :shore => :ship
  }
}

// A side's first posts, from number 1 on. The limit only keeps sums in range.
pub type Count = Int where 0 <= it <= 1_000_000_000_000
pub type Number = Int where 1 <= it <= 1_000_000_000_000

// Each side numbers its own posts, across all threads. It's written as "ship-12".
pub data PostId { side: Side, number: Number }

pub PostId is Shown {
  fn text(self) -> Text { "{@side.name}-{@number}" }
}

pub PostId is FromText {
  misfit = "must be a post's id, such as ship-12"

  fn read(text: Str) -> PostId? {
    (side, number) = text.cut('-')
    PostId { side: try Side.from_name(side), number: try Number.of(try (try number).to_int()) }
  }
}

pub type Title = Text
  where not it.is_blank() and it.char_count() <= 200, "must have 1 to 200 characters"

pub type Body = Text where not it.is_blank() and it.size <= 20_000, "must have 1 to 20,000 bytes"

// A post either opens a thread or answers another post.
pub type Subject = title(Title) | reply_to(PostId)

// Its author could see all the earlier posts of their own side, and the first `seen` of the other
// side's. Those are its predecessors.
pub data Post {
  id: PostId,
  seen: Count,
  held: List<Span>,  // the other side's posts that had arrived, but were being held back
  subject: Subject,
  author: Text,
  written_at: Moment,  // The two clocks may disagree, so only the daily limit goes by this.
  text: Body,
  files: List<File> = [],
} where answers_a_predecessor(id, seen, subject), files.size <= max_per_post

pub Post is Json

fn answers_a_predecessor(id: PostId, seen: Count, subject: Subject) -> Bool {
  :reply_to(parent) = subject else return true
  if parent.side == id.side { parent.number < id.number } else { parent.number <= seen }
}

// Whether the post's author could see that other post.
pub spec fn Post.follows(self, other: PostId) -> Bool {
  if other.side == @id.side { other.number < @id.number } else { other.number <= @seen }
}

// Whether that other post had reached this one's side, shown or held, when this one was written.
pub spec fn Post.came_after(self, other: PostId) -> Bool {
  @follows(other) or (other.side != @id.side and spans.covers(@held, other.number))
}

pub fn Post.file_ids(self) -> List<FileId> {
  List.filled_by(@files.size, i => @files[i].id(@id.number, i + 1))
}

// Threads are shown in this order. A post has more predecessors than any one of them has, so it
// comes after them all, and both sides work that out from the post alone.
pub type Place = (Int, Int)

pub fn Post.place(self) -> Place {
  (@id.number - 1 + @seen, if @id.side is :ship { 0 } else { 1 })
}

// Returns a short hash of this post and its side's earlier ones, given theirs. Both sides compare
// these, so what goes in mustn't change between releases.
pub fn Post.fingerprint(self, earlier: Str) -> Text {
  subject = match @subject {
    :title(title) => "title {json.quote(title)}"
    :reply_to(parent) => "reply {parent}"
  }

  files = @files.map(file => "file {json.quote(file.name)} {file.size} {file.sha256} ").join("")
  head = "{earlier} {@id} {@seen} {@written_at.ms()} {files}{subject} {json.quote(@author)} "
  codec.hex(sha256.sha256(head + @text)[..8])
}
